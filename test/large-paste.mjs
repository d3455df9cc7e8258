#!/usr/bin/env node
// Puts large tables into the built page's dialog, from a file and by a real Ctrl+V, and compares
// how long each takes.
import assert from "node:assert/strict";
import { withPage } from "./support/chromium.mjs";

// This runs in the page, and leaves the steps there as `dialog`.
async function openDialog() {
  const { button, drawn, until } = window.helpers;
  const find = (side, selector) => document.querySelectorAll(".side")[side].querySelector(selector);
  const linesIn = side => find(side, "textarea")?.value.split("\n").filter(Boolean).length
    ?? parseInt(find(side, ".too-long").innerText.replaceAll(",", ""));
  const open = (side, contents) => {
    const chosen = new DataTransfer(), field = find(side, "input[type=file]");
    chosen.items.add(new File([contents], "trips.tsv"));
    field.files = chosen.files;
    field.dispatchEvent(new Event("change", { bubbles: true }));
  };
  let text, started;

  window.dialog = {
    linesIn: side => drawn().then(() => linesIn(side)),

    // Twelve trips a route on each date of 2026, with the first of them counted.
    makeTable(side, routes) {
      const rows = [["date\ttrip\tservice type\troute\tstart\tstatus", "date\ttrip\tboardings"][side]];
      for (let day = 0; day < 365; day++) {
        const date = new Date(Date.UTC(2026, 0, 1 + day)).toISOString().slice(0, 10);
        for (let route = 1; route <= routes; route++) {
          if (side == 1) rows.push(`${date}\t${route}-5\t10`);
          else for (const hour of [5, 7, 8, 10, 12, 14, 15, 16, 17, 19, 21, 23]) {
            rows.push(`${date}\t${route}-${hour}\tService ${route % 5}\tRoute ${route}\t${hour}:00\tOperated`);
          }
        }
      }
      text = rows.join("\n");
      return rows.length;
    },
    async fill(side, lines) {
      open(side, "old\n".repeat(lines));
      await until(() => linesIn(side) == lines);
    },
    openFile(side) {
      started = performance.now();
      open(side, text);
    },
    async copyFor(side) {
      await navigator.clipboard.writeText(text);
      find(side, "textarea, .too-long").focus();
      started = performance.now();
    },
    middleOf(side) {
      find(side, "textarea").scrollIntoView({ block: "center" });
      const box = find(side, "textarea").getBoundingClientRect();
      return { x: box.x + box.width / 2, y: box.y + box.height / 2 };
    },
    async timeUntilShown(side, lines) {
      await until(() => linesIn(side) == lines);
      return Math.round(performance.now() - started);
    },
    async annual() {
      button("Use these trips").click();
      await until(() => button("Edit your trips"));
      return document.querySelector("#annual").innerText;
    },
  };

  await until(() => button("Paste your trips"));
  button("Paste your trips").click();
  await until(() => document.querySelector(".side"));
}

const [operated, counted] = [0, 1];

await withPage(async page => {
  const step = (name, ...inputs) => page.run((name, inputs) => dialog[name](...inputs), name, inputs);

  async function compare(side, routes, linesBefore = 0) {
    const lines = await step("makeTable", side, routes);
    await step("fill", side, linesBefore);
    await step("openFile", side);
    const opened = await step("timeUntilShown", side, lines);

    await step("fill", side, linesBefore);
    await step("copyFor", side);
    const key = { key: "v", code: "KeyV", windowsVirtualKeyCode: 86, modifiers: 2 };
    await page.send("Input.dispatchKeyEvent", { type: "rawKeyDown", ...key });
    await page.send("Input.dispatchKeyEvent", { type: "keyUp", ...key });
    const pasted = await step("timeUntilShown", side, lines);

    const times = `${lines} lines over ${linesBefore}: ${opened} ms from a file, and ${pasted} ms pasted`;
    console.log(times);

    // The margin is for a busy machine. A text area takes about a hundred times as long.
    assert.ok(pasted < 4 * opened + 2000, times);
  }

  await page.run(openDialog);

  // A million rows go into each table when it's empty, has a few, or has too many to edit.
  for (const linesBefore of [0, 3, 200_000]) {
    await compare(operated, 229, linesBefore);
    await compare(counted, 2740, linesBefore);
  }

  // Text that's dragged in goes the same way, so it replaces what's there.
  await step("fill", counted, 3);
  const data = { items: [{ mimeType: "text/plain", data: "dragged\n".repeat(80_000) }], dragOperationsMask: 1 };
  const place = await step("middleOf", counted);
  for (const type of ["dragEnter", "dragOver", "drop"]) {
    await page.send("Input.dispatchDragEvent", { type, data, ...place });
  }
  assert.equal(await step("linesIn", counted), 80_000);

  await compare(operated, 120);
  await compare(counted, 120);
  assert.equal(await step("annual"), "5,256,000");
});

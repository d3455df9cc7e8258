#!/usr/bin/env node
// Opens a year of a large agency's trips in the built page, checks the annual figure and the
// months, and prints how long each step took.
import assert from "node:assert/strict";
import { withPage } from "./support/chromium.mjs";

// This runs in the page. Every trip on a route has the same boardings, so the true total is known.
async function visit() {
  const find = selector => document.querySelector(selector);
  const { button, drawn, until } = window.helpers;
  const rowAt = index =>
    [...find(`#months tr[aria-rowindex='${index}']`).cells].map(cell => cell.innerText.trim());
  const times = {};
  const timed = async (name, step) => {
    const start = performance.now();
    await step();
    await drawn();
    times[name] = Math.round(performance.now() - start);
  };

  const tables = [["date,trip,service,route,start"], ["date,trip,boardings"]];
  let expected = 0;
  for (let day = 0; day < 365; day++) {
    const date = new Date(Date.UTC(2026, 0, 1 + day)).toISOString().slice(0, 10);
    for (let route = 1; route <= 120; route++) {
      for (const hour of [5, 7, 8, 10, 12, 14, 15, 16, 17, 19, 21, 23]) {
        const trip = `${date},${route}-${hour}`;
        tables[0].push(`${trip},Service ${route % 5},Route ${route},${hour}:00`);
        if ((day * 7 + route * 13 + hour * hour) % 97 < 4) tables[1].push(`${trip},${route}`);
        expected += route;
      }
    }
  }

  await until(() => button("Paste your trips"));
  button("Paste your trips").click();
  await until(() => find("input[type=file]"));
  document.querySelectorAll("input[type=file]").forEach((field, side) => {
    const chosen = new DataTransfer();
    chosen.items.add(new File([tables[side].join("\n")], "trips.csv"));
    field.files = chosen.files;
    field.dispatchEvent(new Event("change", { bubbles: true }));
  });
  await timed("open", () => until(() => !find("[aria-label^=Clear]:disabled")));
  await timed("read", () => {
    button("Use these trips").click();
    return until(() => button("Edit your trips"));
  });
  await timed("regroup", () => find("[aria-label='Remove Service type']").click());
  await timed("minimum", () => {
    find("#minimum").value = "8";
    find("#minimum").dispatchEvent(new Event("change", { bubbles: true }));
  });

  // Every day carries the same riders, so scaling them gives the same figure.
  const shown = [find("#annual").innerText];
  await timed("year", () => button("Year").click());
  for (const choice of ["A whole year", "Part of a year"]) {
    await timed(choice, () => button(choice).click());
    shown.push(find("#annual").innerText);
  }
  await timed("rank", () => button("Where to count").click());
  await timed("rerank", () => button("Most per count").click());

  await timed("months", () => button("Months").click());
  const rows = [rowAt(2), rowAt(3)];
  await timed("add Month", () => find("[aria-label='Add Month']").click());
  shown.push(find("#annual").innerText);
  await timed("regroup with Month", () => find("[aria-label='Add Service type']").click());
  await timed("average", () => {
    find("select").value = "weekday";
    find("select").dispatchEvent(new Event("input", { bubbles: true }));
  });
  rows.push(rowAt(122));
  await timed("details", () => button("Download details").click());

  const adjusted = [];
  const adjust = async (name, season) => {
    button("Year").click();
    await until(() => find("#season"));
    await timed(name, () => {
      find("#season").value = season;
      find("#season").dispatchEvent(new Event("change", { bubbles: true }));
    });
    adjusted.push(find("#annual").innerText);
  };
  await adjust("season with Month", "200");
  await timed("outline with Month", () => button("Outline").click());
  await timed("remove Month", () => find("[aria-label='Remove Month']").click());
  await adjust("season", "80");

  return { trips: tables[0].length - 1, expected, shown, adjusted, rows, times };
}

// This runs in the page too. It counts the rows of levels, and those whose line sticks out to the
// left. Page tests can't see the line, since it's no element.
function wrappedLevels() {
  const list = document.querySelector(".levels ul");
  list.scrollIntoView({ block: "center", behavior: "instant" });
  const edge = list.getBoundingClientRect().left;
  const firsts = [...list.children].map(it => it.getBoundingClientRect()).filter(it => it.left == edge);
  const isLine = box => list.contains(document.elementFromPoint(edge - 5, box.top + box.height / 2));
  return { rows: firsts.length, stray: firsts.filter(isLine).length };
}

await withPage(async page => {
  const { trips, expected, shown, adjusted, rows, times } = await page.run(visit);
  console.log(`${trips} trips, in milliseconds:`, times);
  assert.deepEqual(shown, Array(4).fill(expected.toLocaleString("en-US")));
  assert.deepEqual(adjusted, [200, 80].map(it => (expected * it / 100).toLocaleString("en-US")));

  // Each month's days, and then those of Total and A year.
  const days = [31, 28, 31, 30, 31, 30, 31, 31, 30, 31, 30, 31, 365, 365];
  const carrying = daily => days.map(count => (count * daily).toLocaleString("en-US"));
  assert.deepEqual(rows, [
    ["Whole system", ...carrying(expected / 365)],
    ["Route 1", ...carrying(12)],
    ["Route 120", ...Array(13).fill("1,440")],
  ]);

  const phone = { width: 360, height: 740, deviceScaleFactor: 1, mobile: false };
  await page.send("Emulation.setDeviceMetricsOverride", phone);
  const levels = await page.run(wrappedLevels);
  assert.ok(levels.rows > 1, "the levels should wrap on a phone");
  assert.equal(levels.stray, 0);
});

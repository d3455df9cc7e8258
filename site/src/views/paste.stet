// The dialog where an analyst pastes or opens the two tables.
import browser
import icons { Icon }
import router
import uploads
import widgets/dialog
import widgets/toasts
import ../reading { Side, Tables }
import ../sheet { Remark }
import ../workspace

// A browser takes seconds to lay out a text area that's much larger.
const max_editable_bytes = 600_000
const max_mistakes_shown = 5

pub var is_open = false

// A draft outlives the dialog, so that a stray Escape loses nothing.
var draft = Tables {}

// The saved tables as they were last seen. A draft that still equals them has nothing to lose.
var unedited = Tables {}
live is_edited = @draft != @unedited

live saved = workspace.own_tables else Tables {}

task follow_saved_tables {
  restart on @saved

  if not @is_edited { @draft = @saved }
  @unedited = @saved
}

task guard_edits {
  run while @is_edited

  await router.ask_before_leaving("Leave without using the trips that you pasted?")
}

pub fn discard_edits() {
  @draft = @saved
  @unedited = @saved
}

pub view PasteButton() {
  <button class="primary" on.click={@is_open = true}>
    <Icon name={icons.clipboard_paste}/>
    if workspace.own_tables is none { "Paste your trips" } else { "Edit your trips" }
  </button>
}

pub view PasteDialog() {
  var mistakes = List<(Side, Remark)>()

  action submit() {
    skip if running

    // Reading holds up the page, so its button gets a moment to say so first.
    await sleep(30ms)
    @mistakes = workspace.use_tables(@draft)
    if not @mistakes.is_empty() { return }
    discard_edits()
    @is_open = false
  }

  fn start_over() {
    discard_edits()
    @mistakes = []
  }

  <dialog.Dialog class="paste" aria-label="Your trips" on.close={@is_open = false}>
    <form on.submit={submit()}>
      <hgroup>
        <h2>"Your trips"</h2>
        <p>
          "Copy each table from a spreadsheet, with its headings, or drop a CSV file on it. Nothing leaves this browser."
        </p>
      </hgroup>
      <div class="sides">
        <TableField side={:operated} text={edit @draft.operated} mistakes={@mistakes}/>
        <TableField side={:counted} text={edit @draft.counted} mistakes={@mistakes}/>
      </div>
      <footer>
        if @draft == Tables {} {
          <button type="button" class="ghost" on.click={@draft = workspace.example.tables}>
            "Fill in the sample"
          </button>
        }
        if @is_edited {
          <button type="button" class="ghost" on.click={start_over()}>"Discard changes"</button>
        }
        <button type="button" on.click={@is_open = false}>"Close"</button>
        <button class="primary">
          if submit.running { "Reading…" } else { "Use these trips" }
        </button>
      </footer>
    </form>
  </dialog.Dialog>
}

view TableField(side: Side, edit text: Text, mistakes: [(Side, Remark)]) {
  action open(files: List<File>) {
    restart if running

    file = files.first() else return
    match await Files.read_text(file) {
      some(content) => @text = content
      none => toasts.show(
        "That file isn't UTF-8 text. Save it as “CSV UTF-8”, or paste its cells.",
        kind: :error,
      )
    }
  }

  // A text area would take minutes to lay out a large year, so the text never gets to it. Nor to an
  // `on.paste`, such as the drop zone's, which would fetch a spreadsheet's far larger HTML too.
  fn catch_long_text(zone: HTMLElement) {
    zone.on_paste(event => take_if_long(event, event.clipboard_data), capture: true)
    zone.on_drop(event => take_if_long(event, event.data_transfer), capture: true)
  }

  fn take_if_long(event: Event, offered: DataTransfer?) {
    content = offered?.get_data("text/plain") else return
    if content.size <= max_editable_bytes { return }
    event.prevent_default()
    event.stop_propagation()
    open.stop()
    @text = content
    Window.focus("too-long-{side.name}")
  }

  <uploads.DropZone class="side" on.files={open(value)} on.mount={catch_long_text(element)}>
    <div class="row">
      <h3>{side.label}</h3>
      <uploads.FileButton
        class="small end"
        aria-label="Open a file of trips {side.name}"
        accept=".csv,.tsv,.txt"
        multiple={false}
        on.files={open(value)}
      >
        "Open a file"
      </uploads.FileButton>
      <button
        type="button"
        class="small ghost"
        aria-label="Clear trips {side.name}"
        disabled={@text.is_empty()}
        on.click={@text = ""}
      >
        "Clear"
      </button>
    </div>
    if @text.size > max_editable_bytes {
      <p id="too-long-{side.name}" class="too-long" tabindex="0">
        "{@text.lines().size.with_commas()} lines, which is too many to edit here."
      </p>
    } else {
      <textarea
        aria-label={side.label}
        placeholder={placeholder(side)}
        autofocus={side == :operated}
        wrap="off"
        spellcheck="false"
        value={edit @text}
      ></textarea>
    }
    <Mistakes remarks={mistakes.filter(it => it.0 == side).map(it => it.1)}/>
    <Hint side={side}/>
  </uploads.DropZone>
}

table placeholder(side: Side) -> Str {
  :operated => "date,trip,service type,route,period,status\n2026-10-05,101,Local,7 Harbour,AM peak,\n2026-10-05,102,Local,7 Harbour,Midday,Canceled"
  :counted  => "date,trip,boardings\n2026-10-05,101,38"
}

view Hint(side: Side) {
  <small class="muted">
    match side {
      :operated => {
        "Needs " <b>"date"</b> ", " <b>"trip"</b> " and " <b>"route"</b> ". May have "
        <b>"service type"</b> ", " <b>"period"</b> " or " <b>"start time"</b> ", "
        <b>"day type"</b> " to mark holidays, and " <b>"status"</b> " to mark canceled trips."
      }
      :counted => {
        "Needs " <b>"date"</b> ", " <b>"trip"</b> " and " <b>"boardings"</b>
        ". A count of 0 is an empty bus, and a blank is no count at all."
      }
    }
  </small>
}

view Mistakes(remarks: [Remark]) {
  if remarks.is_empty() { return }

  <div class="mistakes" role="alert">
    for at, remark in remarks.first_items(max_mistakes_shown) key at {
      <p><b>"Line {remark.line}: "</b>{remark.text}</p>
    }
    if remarks.size > max_mistakes_shown {
      <p>"And {(remarks.size - max_mistakes_shown).with_commas()} more."</p>
    }
  </div>
}

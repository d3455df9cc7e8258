import icons { Icon }
import locale
import widgets/dialog
import widgets/toasts
import widgets/tooltips
import ./sample
import ./views/cautions { Cautions }
import ./views/explainer { Explainer }
import ./views/headline { Headline }
import ./views/method_bar { MethodBar }
import ./views/paste { PasteButton, PasteDialog }
import ./views/scatter { Scatter }
import ./views/sections { Sections }
import ./workspace

view Page() {
  <div>
    if workspace.is_loading {
      <p class="empty" role="status">"Opening your trips…"</p>
    } else if workspace.mistakes.first() is some((side, remark)) {
      <div class="masthead dark"><TopBar/></div>
      <main>
        <p id="unusable" class="alert danger">
          "There's no figure until you edit your trips. {side.label}, line {remark.line}: {remark.text}"
        </p>
      </main>
    } else {
      <div class="masthead dark">
        <TopBar/>
        <div class="hero"><Headline/><Scatter/></div>
      </div>
      <MethodBar/>
      <main><Cautions/><Sections/></main>
      <Explainer/>
    }
    if paste.is_open { <PasteDialog/> }
    <dialog.ConfirmDialog/>
    <toasts.ToastList/>
    <tooltips.Tooltips delay={80ms}/>
  </div>
}

view TopBar() {
  <header class="top-bar">
    <h1>
      <span class="roundel"><Icon name={icons.bus_front}/></span>"Ridership from sampled trips"
    </h1>
    <p id="source" class="muted">
      if workspace.own_tables is none { "{sample.agency}, a made-up sample" } else { "Your trips" }
      if workspace.current.coverage.span() is some((first, last)) {
        " · {locale.date(first)} to {locale.date(last)}"
      }
    </p>
    if workspace.own_tables is not none {
      <button class="ghost" on.click={return_to_sample()}>"Back to the sample"</button>
    }
    <PasteButton/>
  </header>
}

action return_to_sample() {
  skip if running

  question = "Remove your trips from this browser?"
  if await dialog.confirm(question, accept: "Remove", is_destructive: true) {
    workspace.use_sample()
    paste.discard_edits()
  }
}

// While a draft is open, it's printed in place of the whole page.

var draft: Text? = none

// Makes `text` the printout, for as long as this is drawn.
pub view OnPaper(text: Str) {
  task offer {
    restart on text

    @draft = text
    on_exit(() => { @draft = none })
    await until false
  }

  <title>"Letter"</title>  // A PDF would keep the screen's.
}

// This goes first in the layout, since style.css prints nothing that follows it.
pub view Paper() {
  if @draft is some(text) { <p class="letter print-only">{text.trim_end()}</p> }
}

// While a letter is open, it's printed in place of the whole page.

var letter: Text? = none

// Makes `text` the printout, for as long as this is drawn.
pub view OnPaper(text: Str) {
  task offer {
    restart on text

    @letter = text
    on_exit(() => { @letter = none })
    await until false
  }

  <title>"Letter"</title>  // A PDF would keep the screen's.
}

// This goes first in the layout, since style.css prints nothing that follows it.
pub view Paper() {
  if @letter is some(text) { <p class="letter print-only">{text.trim_end()}</p> }
}

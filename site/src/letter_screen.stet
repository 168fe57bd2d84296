// The things that one letter covered, and the form that strikes it whole.
import fields as row_fields
import extra/data_table
import widgets/toasts
import ../../src/bulk_letters
import ../../src/history { Said, Standing }
import ../../src/letter_page { Covered }
import ../../src/records { LetterId }
import ./dates
import ./layout { Shell }
import ./strike_dialog { StrikeDialog }

view LetterScreen(number: Int) at "/letters/{number}" in Shell {
  live letter = await Server.letter_page.show(LetterId(number))
  live is_enquiry = @letter.things.any(thing => thing.said is :asked)
  live title = if @is_enquiry { "Enquiry to {@letter.body}" } else { "Reply from {@letter.body}" }
  live unstruck = @letter.things.count(thing => thing.standing is not :struck)
  var is_striking = false

  <title>{@title}</title>
  <header>
    <hgroup>
      <h1>{@title}</h1>
      <p>
        "Dated {dates.written(@letter.date)}, about {@letter.things.size.with_noun("thing", "things")}. "
        "Recorded by {@letter.author} on {dates.written(dates.day_of(@letter.recorded_at))}."
      </p>
    </hgroup>
    if @letter.may_strike {
      <button class="no-print" on.click={@is_striking = true}>"Strike the whole letter"</button>
    }
  </header>
  if not @letter.words.is_blank() { <blockquote>{@letter.words}</blockquote> }
  if not @letter.reference.is_blank() {
    <p class="muted">"Their reference: {@letter.reference}"</p>
  }
  <CoveredTable rows={@letter.things.map(row_for)}/>
  if @is_striking {
    <StrikeDialog
      title="Strike the whole letter?"
      what="{@unstruck.with_noun("entry", "entries")} will go."
      effect="The letter will stop counting, even for a thing that's been taken out, and residents will no longer see it."
      on.strike={
        struck = await Server.bulk_letters.strike(LetterId(number), value)
        toasts.show("Struck {struck.with_noun("entry", "entries")}.", kind: :success)
      }
      on.close={@is_striking = false}
    />
  }
}

data Row { number: Int, name: Text, place: Text, answer: Text, standing: Text, is_withdrawn: Bool }

Row is row_fields.Fields

fn row_for(thing: Covered) -> Row {
  Row {
    number: Int(thing.thing),
    name: thing.details.name,
    place: thing.details.place,
    answer: answer_text(thing.said),
    standing: standing_label(thing.standing),
    is_withdrawn: thing.is_withdrawn,
  }
}

fn answer_text(said: Said) -> Text {
  match said {
    :asked => "The parish asked"
    :accepted => "It's their job"
    :declined => "It isn't their job"
    :referred(other) => "Ask {other}"
  }
}

table standing_label(standing: Standing) -> Str {
  :stands   => "Stands"
  :replaced => "Replaced"
  :struck   => "Struck"
}

view CoveredTable(rows: List<Row>) {
  live columns = [
    data_table.column("name", "Thing", cell_class: "wrap", also_shows: ["place"]),
    data_table.column("number", "No."),
    data_table.column("answer", "Answer", cell_class: "wrap"),
    data_table.column("standing", "Entry"),
  ]
  live table = data_table.table(rows, row => "{row.number}", @columns, default_sort: "number")

  <data_table.Search table={@table} label="Search the things"/>
  <data_table.Table table={@table} label="Things in this letter">
    view cell(row, field) {
      match field {
        "name" => <div class="two-lines">
          <a href="/things/{row.number}">{row.name}</a>
          if row.is_withdrawn { " " <span class="badge warning">"Taken out"</span> }
          <small>{row.place}</small>
        </div>
        else => "{@table.cell_text(row, field)}"
      }
    }
  </data_table.Table>
  <data_table.Footer table={@table}/>
}

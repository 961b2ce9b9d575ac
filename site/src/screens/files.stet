// Brings in past rain, and takes the log in and out of this browser.
import browser
import icons { Icon }
import json
import uploads
import widgets/dialog
import ../rules/gaps
import ../rules/logbook { Logbook }
import ../rules/rain_file
import ../rules/rain_years
import ../rules/sample
import ../store
import ../words { full_date }

pub view PastRain() {
  var outcome = ""
  var has_failed = false

  live years = rain_years.past_years(store.book, store.today).size

  action bring_in(file: File) {
    queue if running

    text = await Files.read_text(file)
    (@outcome, @has_failed) = add_rain_from(text)
  }

  <section class="panel past-rain">
    <h2>"Past rain"</h2>
    <p>
      "The log has {@years.with_noun("whole year", "whole years")} of rain to replay. For more, add a "
      "nearby weather station's CSV file, with two columns: the date, and millimeters."
    </p>
    <p>
      "A silence is the days between one logged rainfall and the next, or today. A logged 0 counts, "
      "and so does rain from an earlier file. If it has more than {gaps.most_dry_winter_days} "
      "days in November to March, or those two dates are over {gaps.longest_dry_spell} days apart, "
      "then nobody was logging. No year with any of its days is replayed, and a file may fill it."
    </p>
    <p>
      "A file's day is left out if it already has rain, or is still to come. A station may date a "
      "storm differently, so a day is also left out if it's after your first dip and lies in "
      "any other silence between two rainfalls."
    </p>
    <pre>"date,mm\n2024-01-30,12.4\n31/1/2024,0"</pre>
    <uploads.FileButton
      accept=".csv,.txt,.tsv"
      multiple={false}
      on.files={for file in value { bring_in(file) }}
    >
      <Icon name={icons.cloud_rain}/>"Add a rain file"
    </uploads.FileButton>
    <p role="status" class.danger={@has_failed}>{@outcome}</p>
  </section>
}

// Returns what to tell the owner, and whether the file was refused.
fn add_rain_from(text: Text?) -> (Text, Bool) {
  readable = text else return ("That isn't a UTF-8 text file, so nothing was added.", true)
  readings = rain_file.read(readable) catch flaw {
    return ("{describe(flaw)}, so nothing was added.", true)
  }

  added = store.add_rain(readings)
    else return ("The saved log couldn't be read, so nothing was added.", true)

  if store.is_unsaved {
    return ("The file's rain couldn't be saved on this device.", true)
  }

  skipped = readings.size - added
  why = "already logged, still to come, or in a stretch that your rain log covers"
  rest = if skipped == 0 { "" } else { " Left out {skipped} {why}." }
  ("Added {added.with_noun("day", "days")} of rainfall.{rest}", false)
}

fn describe(flaw: rain_file.Flaw) -> Text {
  match flaw {
    :unreadable(line) => "Line {line} isn't a date and a rainfall"
    :before_1950(line) => "Line {line} is from before 1950"
    :two_amounts(date, first, second) =>
      "Lines {first} and {second} give different rainfalls for {full_date(date)}"
  }
}

pub view Backup() {
  <section class="panel">
    <h2>"Backup"</h2>
    <p>
      "The log is kept in this browser and nowhere else. Download a copy now and then, and restore "
      "it to move to another device."
    </p>
    <div class="row">
      <button disabled={store.is_unreadable} on.click={download()}>
        <Icon name={icons.download}/>"Download a backup"
      </button>
      <uploads.FileButton
        accept=".json"
        multiple={false}
        on.files={for file in value { restore(file) }}
      >
        <Icon name={icons.upload}/>"Restore a backup"
      </uploads.FileButton>
      <button class="danger" on.click={erase()}>"Erase the log"</button>
    </div>
  </section>
}

fn download() {
  Files.download(File([json.encode(store.book)], "cistern-log-{store.today}.json"))
}

action restore(file: File) {
  skip if running

  text = await Files.read_text(file) else ""
  book = json.try_decode<Logbook>(text)
    else return store.report_error("That file isn't a backup from this page.")

  detail = "The backup of {book.house.name} has {book.entries.size.with_noun("logged day", "logged days")}. What's here now will be lost."
  if await dialog.confirm(
    "Replace the log?",
    detail: detail,
    accept: "Replace",
    is_destructive: true,
  ) {
    store.replace_book(book)
    store.report_success("Restored.")
  }
}

action erase() {
  skip if running

  detail = "Every dip, rainfall and booking will be lost, and the sample will come back."
  if await dialog.confirm("Erase the log?", detail: detail, accept: "Erase", is_destructive: true) {
    store.replace_book(sample.logbook(store.today))
  }
}

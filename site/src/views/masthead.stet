// The page's heading, which says whose readings these are, and opens others.
import icons { Icon }
import uploads
import worker

import ../dashboard
import ../file/contents { Refusal }
import ../file/sample { sample_file }
import ../fleets { Opened }
import ../sample/weather { days_logged }
import ./caveat { Caveat }
import ./file_help { FileHelp }
import ./format

pub view Masthead() {
  home_count = dashboard.fleet.logs.size

  <header class="masthead">
    <hgroup>
      <h1>"Why heat pumps underperform"</h1>
      <p class="source">
        if dashboard.source is :files(opened) {
          for i, name in opened.names key i {
            if i > 0 {
              if i == opened.names.size - 1 { " and " } else { ", " }
            }
            <strong>{name}</strong>
          }
          if opened.names.size == 1 { " has" } else { " have" }
          " {home_count.with_noun("home", "homes")} and {readings_in(opened)}."
        } else {
          "{home_count} Swedish homes have the same heat pump and very different bills. "
          "These are made-up readings from {days_logged} days of one winter, a day in each week."
        }
      </p>
      <Caveat source={dashboard.source}/>
    </hgroup>
    <div class="row">
      <uploads.FileButton
        id="open-readings"
        class="primary"
        accept=".csv,text/csv"
        multiple={false}
        on.files={if value.first() is some(file) { dashboard.load_file(file, :open) }}
      >
        <Icon name={icons.folder_open}/>"Open readings"
      </uploads.FileButton>
      if dashboard.source is :files(_) {
        <uploads.FileButton
          accept=".csv,text/csv"
          multiple={false}
          disabled={dashboard.load_file.running}
          on.files={if value.first() is some(file) { dashboard.load_file(file, :add) }}
        >
          <Icon name={icons.file_plus}/>"Add readings"
        </uploads.FileButton>
        <button
          on.click={
            dashboard.show_sample()
            Window.focus("open-readings")
          }
        >
          "Show the sample"
        </button>
      }
      <button disabled={download_sample.running} on.click={download_sample()}>
        <Icon name={icons.download}/>"Download the sample"
      </button>
    </div>
    <FileHelp/>
    <div class="news" role="status">
      if dashboard.load_file.running {
        <p class="alert"><span class="spinner"></span>"Reading {dashboard.chosen_name}…"</p>
      } else if dashboard.is_file_gone {
        <p class="alert warning">
          "This link was for a file of readings. A file is never saved, so it must be opened again."
        </p>
      }
    </div>
    if dashboard.refusal is some(refusal) {
      <Refused name={dashboard.chosen_name} refusal={refusal}/>
    }
  </header>
}

action download_sample() {
  skip if running

  text = await worker.run(() => sample_file()) else sample_file()
  Files.download(Files.from_bytes("heat-pump-sample.csv", "text/csv", text))
}

fn readings_in(opened: Opened) -> Text {
  count = "{format.whole(opened.reading_count)} {if opened.reading_count == 1 { "reading" } else { "readings" }}"
  if opened.first_day == opened.last_day { return "{count}, from {format.date(opened.first_day)}" }
  "{count}, from {format.date(opened.first_day)} to {format.date(opened.last_day)}"
}

view Refused(name: Str, refusal: Refusal) {
  <div class="alert danger refusal" role="alert">
    <div>
      <p><strong>"{name} was refused."</strong> " {refusal.reason}"</p>
      <ul>
        for line in refusal.lines {
          <li><strong>"Line {line.number}:"</strong> " {line.faults.join(" ")}"</li>
        }
      </ul>
    </div>
    <button class="ghost icon small" aria-label="Dismiss" on.click={dashboard.dismiss_refusal()}>
      <Icon name={icons.x}/>
    </button>
  </div>
}

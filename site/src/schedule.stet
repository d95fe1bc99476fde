// The signed lines and the gaps, as a spreadsheet to pass on to the client. It leaves out the
// quotes that weren't signed, and everyone's minimum.
import browser
import csv
import icons { Icon }
import ../../share/cover { cover_of }
import ../../share/layers { layer_name }
import ../../share/money { Money }
import ../../share/rounds { shown_number }
import ./result { Result }

pub view DownloadButton(result: Result) {
  <button class="ghost" on.click={Files.download(File([schedule_of(result)], "signed-lines.csv"))}>
    <Icon name={icons.download}/>
    "Download signed lines"
  </button>
}

fn schedule_of(result: Result) -> Text {
  code = result.currency.code
  var sheet = csv.Writer.for_people(',', [:words, :general, :general, :words])
  sheet.write_row([
    "Layer",
    "From ({code})",
    "To ({code})",
    "Insurer",
    "Share (%)",
    "Premium ({code})",
    "Round",
  ])
  for position, filled in result.filled {
    band = [layer_name(position), plain(filled.layer.from), plain(filled.layer.to)]
    for line in filled.lines.filter(it => it.signed > 0) {
      insurer = result.label_of(line.quote.insurer_id)
      sheet.write_row(
        band + [
          insurer,
          line.signed.text(),
          plain(line.premium()),
          "{shown_number(line.round_number)}",
        ]
      )
    }
  }

  for gap in cover_of(result.filled).gaps {
    name = gap.position.map(layer_name) else "Between layers"
    sheet.write_row([
      name,
      plain(gap.from),
      plain(gap.to),
      "Uninsured gap",
      gap.share.text(),
      "",
      "",
    ])
  }

  "\u{feff}{sheet.take_text()}"  // Excel needs this mark to read accents.
}

fn plain(sum: Money) -> Text { sum.text() }

// A plan as a spreadsheet, for whoever puts its settings into the detection system.
import csv
import ../../share/plan { Line }

pub fn as_csv(lines: [Line]) -> Text {
  var writer = csv.Writer.for_people(',', [:words, :words, :words])
  writer.write_row(["Rule", "Engineer", "Setting", "Referrals a day", "Frauds caught a day"])
  for line in lines {
    setting = line.setting
    writer.write_row([
      line.rule_name,
      line.engineer,
      setting.name,
      "{setting.referrals}",
      "{setting.frauds}",
    ])
  }

  "\u{feff}{writer.take_text()}"  // Excel needs this mark to read accents correctly.
}

// What the scenes that open a page share.
import test_tabs { BrowserTab, css }
import server/scenarios { TestClient, becomes_true }
import ../share/field { Field }
import ../share/schedule { date_of, dates }

// ## The map

// Names the plots on the page's map that match a selector, a row at a time.
pub fn plots_that(tab: BrowserTab, selector: Str) -> Text {
  names = Field {}.plots().map(plot => plot.name())
  names.filter(name => tab.count(css("[data-plot={name}]{selector}")) == 1).join(" ")
}

pub fn press_plot(tab: BrowserTab, name: Str) { tab.click(css("[data-plot={name}]")) }

// ## The planner

// Fills in the form, and chooses no plot.
pub fn enter_plan(tab: BrowserTab, name: Str, crop: Str, days: Str) {
  schedule = dates(days)
  tab.type("Name", name)
  tab.type("Crop", crop)
  tab.type("Sowing", "{date_of(schedule.sowing)}")
  tab.type("Flowering starts", "{date_of(schedule.flowering_start)}")
  tab.type("Flowering ends", "{date_of(schedule.flowering_end)}")
  tab.type("Harvest", "{date_of(schedule.harvest)}")
}

pub fn enter_maize(tab: BrowserTab, days: Str = "04-10 06-20 07-04 09-10") {
  enter_plan(tab, "Sweet", "Maize", days)
}

// ## The table of trials

// The status and any flag of each row, from the top.
pub fn table_badges(client: TestClient) -> List<Text> {
  client.open_tab("/trials").texts(css("tbody .badge"))
}

const headings = "Trial,Crop,Scientist,Plots,Sowing,Flowering starts,Flowering ends,"
  + "Flowering recorded,Harvest,Status,Flag,Notes"

// Presses the button, and returns the file's name and the rows after its headings.
pub fn download(tab: BrowserTab) -> (Text, List<Text>) {
  earlier = tab.downloads().size
  tab.click("Download")
  expect becomes_true(5s, () => tab.downloads().size == earlier + 1)
  file = tab.downloads()[earlier]
  text = file.body.utf8() else panic("the file isn't UTF-8")
  lines = text.split_text("\r\n").list()
  expect lines.first() == "\u{feff}{headings}" and lines.last() == ""
  (file.name, lines[1..lines.size - 1].map(line => Text(line)))
}

pub fn downloaded_rows(client: TestClient) -> List<Text> { download(client.open_tab("/trials")).1 }

pub fn downloaded_names(tab: BrowserTab) -> List<Text> {
  download(tab).1.map(row => Text(row.cut(',').0))
}

// Addresses and readings of the page that several files' scenes use.
import test_tabs { BrowserTab, css }

// The planner for a single call, on 3 March.
pub const the_third = "/plan?date=2027-03-03"

// The series planner, with six weekly dates from 2 March.
pub const the_six = "/plan/series?first=2027-03-02&count=6"

// The cells of the screen's table in one column, counting from 1.
pub fn table_column(tab: BrowserTab, number: Int) -> List<Text> {
  tab.texts(css("tbody td:nth-child({number})"))
}

import test_tabs { css, open_blank_tab, open_tab, wait }
import time
import ./rules/helpers { on }
import ./rules/timeline { later }
import ./words { day_and_month, spelled_out }

with test_tabs

test "the README's example runs as shown, even across a new year or a leap day" {
  set_time_limit(120s)
  today = on(each("2027-03-01", "2027-12-25", "2028-02-20"))

  // A wait before any tab is open counts twice on Chromium's clock, so a blank one comes first.
  tab = open_blank_tab()
  wait(24h * time.days_between(on("2027-03-01"), today))
  tab.visit("/")
  tab.click("Start my own log")
  tab.type("Length (cm)", "500")
  tab.type("Width (cm)", "200")
  tab.type("Floor to overflow (cm)", "300")
  tab.type("Roof that drains to it (m²)", "125")
  expect tab.is_visible("It holds 30,000 L")
  tab.click("Start the log")

  tab.click("Log a dip")
  tab.type("Dipstick (cm)", "60")
  tab.click("Add to the log")

  tab.click("Outlook")
  expect tab.texts(css("h1")) == ["Have the tanker come on {spelled_out(later(today, 11))}"]
  expect tab.texts(css(".call-by")) == ["Call by {day_and_month(later(today, 8))}, in 8 days"]
  expect tab.has_text(css(".reason"), "below the reserve on {day_and_month(later(today, 14))}.")
  expect tab.count(css(".verdict .alert")) == 2 and tab.texts(css(".today dd"))[0] == "6,000 L"

  tab.click("Mark as ordered")
  expect tab.texts(css("h1")) == ["Have another tanker come on {spelled_out(later(today, 44))}"]

  tab.close()
  wait(24h * 11)
  expect open_tab("/").texts(css(".today dd"))[0] == "12,700 L"
}

import test_tabs
import ../reading { Tables }
import ../visits { open_with, text_of }

test "a canceled trip's count adds nothing, and the page says what it left out" with test_tabs {
  tab = open_with(Tables {
    operated: "date,trip,route,cancelled\n2026-10-02,a,7,no\n2026-10-02,b,7,yes",
    counted: "date,trip,boardings\n2026-10-02,a,4\n2026-10-02,b,90",
  })

  expect text_of(tab, "#annual") == "1,000"
  expect text_of(tab, "#missing-days").ends_with("don't cover: Saturdays, Sundays and holidays.")
  tab.click("Some of what you pasted wasn't used (1 note)")
  expect text_of(tab, "#notes li")
    == "Trips counted, line 3: Trip b on 2026-10-02 was canceled, so its count of 90 is left out."
}

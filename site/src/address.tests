import test_tabs { css }
import ./helpers { billing, open_cinema, running_order }

with test_tabs

test "a new film gets an address, which brings the same film back" {
  tab = open_cinema()
  first = running_order(tab)
  tab.click("Feature")
  tab.click("New film")
  (second, second_billing) = (running_order(tab), billing(tab))
  expect second != first and second_billing != "Film No. 1"
  tab.reload()
  expect running_order(tab) == second and billing(tab) == second_billing
}

test "an address that names no film gets the first one" {
  tab = open_cinema(each("/?film=0", "/?film=10000&length=endless", "/?film=pie"))
  expect billing(tab) == "Film No. 1" and running_order(tab).size == 6
}

test "an address with one bad part keeps the other" {
  (address, billed, chosen) = each(
    ("/?film=7&length=endless", "Film No. 7", "Short"),
    ("/?film=0&length=epic", "Film No. 1", "Epic"),
    ("/?film=pie&length=festival", "Festival No. 1", "Festival"),
  )
  tab = open_cinema(address)
  expect billing(tab) == billed and tab.texts(css(".segmented [aria-pressed=true]")) == [chosen]
}

import ./entries { patchwork_plan, sample_terms }
import ./numbers { Number }

fn last_numbers(text: Str) -> List<Number> {
  var listings = List<Listing>()
  read_item(patchwork_plan(), sample_terms(), none, text, edit listings)
  listings.map(listing => listing.range.last)
}

test "the pattern of the number before a slash says how long its ending may be" {
  expect last_numbers("020 200/700/99") == [9_20_200, 9_20_700, 9_20_799]
  expect last_numbers(each("020 200/700/799", "020 800/0800")) fails :unreadable
  expect last_numbers("0207 00 to 020 800/850") == [9_20_800, 9_20_850]
}

import ./address
import ./samples { six_for_june }

test "a dance with a new title is the one that the workshop would finish under it" (typed: Text) {
  title = typed.first_chars(longest_title)
  renamed = six_for_june().retitled(title)
  expect renamed == six_for_june(title: title)
  expect address.dance_in(address.code_of(renamed)) == renamed
}

test "a blank title is My dance, and any other is kept as it's typed" {
  for blank in ["", "   ", "\u{3000}\t"] {
    expect six_for_june().retitled(blank).title == "My dance"
  }

  expect six_for_june().retitled(" Reel ").title == " Reel "
}

// Follows printed numbers from the pasted line to the spine and its card.
import random
import test_tabs { BrowserTab, css, open_tab }
import ./rules/dates { month_name }
import ./rules/forms { Digits, Ending, Form, IssueWord, Separator, VolumeWord }
import ./steps { column, count, held_numbers, open_with }

with test_tabs

// The copies are four months apart, so that none is a duplicate.
fn date_at(place: Int) -> Text { "{month_name(4 * place)} {1950 + place / 3}" }

fn check_shown(tab: BrowserTab, forms: [Form]) {
  expect held_numbers(tab) == forms.map(form => form.number_on_spine())
  expect tab.texts(css(".spine.held small")) == forms.filter_map(form => form.volume_on_spine())
  for place, form in forms {
    caption = "{form.label()} · {date_at(place)}"
    tab.click(caption)
    expect tab.texts(css(".picked h2, .book-copies span:first-child")) == [form.label(), caption]
  }

  tab.click("Copies {forms.size}")
  expect column(tab, 2) == forms.map(form => form.entry("").volume)
  expect column(tab, 3) == forms.map(form => form.entry("").number)
}

// Downloads the shelf, and opens that in another browser.
fn reopened(tab: BrowserTab) -> BrowserTab {
  tab.click("More")
  tab.click("Download copies and records")

  other = open_tab("/", browser: "another volunteer's")
  other.add_file("copies.csv", "text/csv", tab.downloads()[0].body)
  other.click("Paste copies")
  other.type(css("input[type=file]"), "copies.csv")
  other.click(css("dialog .primary"))
  other
}

fn check_journey(forms: [Form]) {
  tab = open_with(List.filled_by(forms.size, at => forms[at].line(date_at(at))))
  tab.reload()
  check_shown(tab, forms)
  check_shown(reopened(tab), forms)
}

fn drawn_forms(seed: u8) -> List<Form> {
  var rng = random.new(seed), forms = List<Form>()
  for separator in Separator.all {
    forms.push(Form {
      volume: if rng.below(5) == 0 { none } else { 1 + rng.below(120) },
      volume_word: VolumeWord.all[rng.below(VolumeWord.all.size)],
      volume_digits: Digits.all[rng.below(Digits.all.size)],
      number: 1 + rng.below(120),
      issue_word: IssueWord.all[rng.below(IssueWord.all.size)],
      issue_digits: Digits.all[rng.below(Digits.all.size)],
      ending: Ending.all[rng.below(Ending.all.size)],
      separator,
      has_note: rng.below(2) == 0,
    })
  }

  forms
}

// A journey takes seconds in Chromium, so only a few are drawn. rules/forms.tests tries thousands
// without the page.
test "drawn numbers are shown as entered, after a reload and after a download" {
  set_time_limit(120s)

  check_journey(drawn_forms(u8(each(0..4))))
}

test "so is every word, every kind of figure and every way to write a double" {
  set_time_limit(120s)

  check_journey(List.filled_by(Ending.all.size, at => Form {
    volume: if at == 12 { none } else { 4 + at },
    volume_word: VolumeWord.all[at % VolumeWord.all.size],
    volume_digits: Digits.all[at % Digits.all.size],
    number: 1 + 9 * at,
    issue_word: IssueWord.all[at % IssueWord.all.size],
    issue_digits: Digits.all[(at + 1) % Digits.all.size],
    ending: Ending.all[at],
    separator: Separator.all[(at + 2) % Separator.all.size],
    has_note: at % 2 == 0,
  }))
}

test "numbers with a thousands comma show their losses, and are kept as entered" {
  set_time_limit(120s)

  dates = ["7 January", "14 January", "", "28 January", "4 February"]
  tab = open_with([0, 1, 3, 4].map(at => "{dates[at]} 1950 Vol. 20 No. 1,02{at + 1}"))
  for shown in [tab, reopened(tab)] {
    expect count(shown) == "80%: 4 of 5" and column(shown, 2) == ["21 January 1950"]
    expect held_numbers(shown) == ["1,021", "1,022", "1,024", "1,025"]
    expect shown.texts(css(".spine.lost b.long")) == ["1023"]
  }
}

import test_tabs { css }
import ../helpers { NoneKept, open_lens, open_review, whole_morning }
import ../kept_page { KeptPages }
import ../rules/tree { Species }
import ../rules/tree_name { TreeName }

with test_tabs, KeptPages = NoneKept {}

const baby_on_inga = "The baby, who remembers nothing, gets 3 hops on this tree by luck."

test "the baby's figure is under the headline, and the player is told if theirs is no better" {
  (letters, figure, remark) = each(
    ("BAGFGHG", "2+ hops", ""),
    ("BCDFDED", "1 hop", " You did no better than luck."),
    ("AHABHGA", "3 hops", " You did no better than luck."),
    ("ABCDEFGHABCDEFGHABCDEFGHABCDEFGHABCD", "7 hops", ""),
    ("", "untested", ""),
  )
  tab = open_review(whole_morning(letters, circling: '>'))
  open_lens(tab, "Memory")
  expect tab.texts(css("[role=tab] strong"))[2] == figure
  expect tab.texts(css(".notes h3 + p")) == [baby_on_inga + remark]
}

test "the baby's figure is for the tree that was climbed" {
  (species, figure) = each((Species.cedro, "5 hops"), (Species.kapok, "8 hops"))
  tab = open_review(whole_morning("", circling: '>', tree: TreeName { species, seed: 1 }))
  open_lens(tab, "Memory")
  expect tab.is_visible("The baby, who remembers nothing, gets {figure} on this tree by luck.")
}

test "the key says what each kind of ray means, beside a sample that's drawn as the map's are" {
  tab = open_review(whole_morning(each("", "BCDFDED"), circling: '>'))
  open_lens(tab, "Memory")
  expect tab.texts(css(".key p")) == [
    "Each ray is one hop for which a visit to that hole stayed with you.",
    "Green: at least that long. It wasn't tested for longer.",
    "Red: about that long, and then you slipped.",
    "No rays: no visit there was put to the test.",
  ]
  samples = [2, 3, 4].map(line => ".key p:nth-child({line})")
  expect samples.map(sample => tab.count(css("{sample} .ray"))) == [5, 5, 0]
  expect samples.map(sample => tab.count(css("{sample} .ray.faded"))) == [0, 5, 0]
}

import ./samples { sample_applicants, sample_day }

test "the queue follows the papers, and the secrets follow the bonds" {
  day = sample_day()
  expect day.queue().map(it => (it.witch, it.animal))
    == [(:agatha, :toad), (:bryony, :cat), (:hester, :adder)]
  expect day.secrets().map(it => (it.witch, it.animal)) == [(:agatha, :cat), (:bryony, :toad)]
}

test "a swap with no clue is refused" {
  var applicants = sample_applicants()

  // Agatha's slow blink is the cat's, but her toad would account for it.
  applicants[:agatha].sources = [:bonded, :nobody, :nobody]
  expect Day.of(applicants) is none
}

test "a swap whose only clue fits two in the queue is refused" {
  var applicants = sample_applicants()

  // That leaves Bryony's dread of herons, which the toad and the adder share.
  applicants[:toad].sources = [:nobody, :nobody, :nobody]
  expect Day.of(applicants) is none
}

test "a bond that only one half knows of is refused" {
  var applicants = sample_applicants()
  applicants[:cat].bonded = :bryony
  expect Day.of(applicants) is none
}

test "an earlier partner who is in the queue, or of the wrong kind, is refused" {
  var applicants = sample_applicants()
  applicants[:hester].earlier = each(Character.cat, Character.adder, Character.keziah)
  expect Day.of(applicants) is none
}

test "papers that only one half agrees with are refused" {
  var applicants = sample_applicants()
  applicants[:adder].on_paper = :agatha
  expect Day.of(applicants) is none
}

test "a pair with one half missing from the queue is refused" {
  var applicants = sample_applicants()
  _ = applicants.swap_remove(each(Character.hester, Character.adder, Character.cat))
  expect Day.of(applicants) is none
}

import ./samples { add, game_with }

test "an offer or an answer from before there were summaries is read as a step" {
  told = game_with([add("bow")]).today("bow")
  step = Step { feature: "bow", told, change: :added, lesson: none }
  expect Offer.upgrade(OfferV1 { id: "first", step }) == Offer { id: "first", stop: :step(step) }
  expect Answered.upgrade(AnsweredV1 { step, answer: :knew_it })
    == Answered { stop: :step(step), answer: :knew_it }
}

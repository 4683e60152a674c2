// What the plans keep secret from a person, for the proof in secrets/town.stet, and from a bot.
part of plans

// The two differ at most in the secrets of the districts that aren't this player's, and in any
// order that their stand-in gave.
pub spec fn Plans.look_alike(self, other: Plans, keepers: [Keeper], viewer: Str) -> Bool {
  @forecast.town == other.forecast.town
    and keepers.size == @choices.size
    and every seat in 0..keepers.size {
      @has_order_from(seat) == other.has_order_from(seat)
        and @has_bots_order(seat) == other.has_bots_order(seat)
        and if keepers[seat].is_person(viewer) or keepers[seat].stands_in_for(viewer) {
          @forecast.rain[seat] == other.forecast.rain[seat]
            and (@has_bots_order(seat) or @choices[seat] == other.choices[seat])
        }
    }
}

// A district's view is the same whatever the others' rain and orders are. The rule that a bot knows
// no more than a person rests on this, since `consult_bot` claims that a bot is shown only its
// view.
pub proof fn view_keeps_secrets(a: Plans, b: Plans, seat: Seat) {
  require a.forecast.town == b.forecast.town and seat < a.choices.size
  require a.forecast.rain[seat] == b.forecast.rain[seat]
  require a.choices[seat].order() == b.choices[seat].order()

  claim a.view(seat) == b.view(seat)
}

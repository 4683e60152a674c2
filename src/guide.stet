// The fixed texts that teach the game.
import ./game { storms_per_game }

pub const welcome = """
    (O)  (O)   Dancing Manhole Covers
  ~~|~|~~|~|~~ A cloudburst is coming. See that it's someone else's problem.
  Type `join NAME` to play, `rules` to learn how, or `help`.

  """

pub const help = """
  join NAME [TOWN]  meet the others who name the same town (default: main)
  add bot           add a computer player that plays to score (between games)
  add bot easy      add one that gives its orders at random
  remove bot        remove the newest bot
  start             begin a game, once three to five have joined
  clear DISTRICT    clear the main from your hill to that district's quay
  clear outfall     clear the pipe from your quay to the river
  close DISTRICT    close the gate on the main from that district's hill
  weigh hill        weigh down the cover on your hill
  weigh quay        weigh down the cover on your quay
  look              see the drains, your forecast and your orders again
  say MESSAGE       talk to the town (it doesn't have to be true)
  rules, help, quit
  One letter will do for an order's target, as in `clear b`.
  Bots count toward the three and the five, and know only what a person would.
  If you leave a game or drop out, a bot takes over your district. To take it
  back before the game ends, type `join NAME TOWN KEY`. You're given your key
  when you join, and `look` shows it again between games. Keep it to yourself.

  """

pub const rules: Text = """
  You look after a district with two streets, a hill and a quay. Everyone sees
  the drains, but only you see the rain that's coming to your streets. Before
  each storm you give one secret order. A closed gate beats a cleared main.
  Then the storm breaks:
   1. A hill's water runs down its two mains, as evenly as they have room for.
   2. A quay's water runs out to the river, as far as its outfall has room.
   3. If more is left at a quay than its cover weighs, it backs up the mains to
      any lighter cover, the lightest first. A main takes back no more than it
      brought. The water then tries that hill's other main.
   4. A cover holds as many units as it weighs. With more than that it lifts,
      and the rest floods the street.
  The district with the least on its streets scores a point, as does any that
  ties with it. Each storm has new drains and new rain. After {storms_per_game} storms the most
  points win, and the least flooding in all settles a tie.

  """

test "the guide fits a terminal" {
  text = each<Text>(welcome, help, rules)
  expect text.ends_with("\n") and text.lines().all(line => line.size <= 80)
}

// The bots that people add to the roll between games.
part of town

fn Town.add_bot(edit self, name: Name, skill: Skill, now: MonotonicTime) {
  if @game is not none { return @tell(name, "Wait until this game ends.\n") }
  if @is_full() { return @tell(name, "The town is full.\n") }
  if @arrivals.try_take(arrival_limit, now) is not :allowed {
    return @tell(name, "Too many have just come and gone. Try again soon.\n")
  }

  bot = Keeper.bot(skill, @roll.count(keeper => keeper is :bot(_, _)) + 1)
  @roll.push(bot)
  @announce_arrival(bot.label(), now)
}

fn Town.remove_bot(edit self, name: Name, now: MonotonicTime) {
  if @game is not none { return @tell(name, "Wait until this game ends.\n") }
  if @newest_bot() is none { return @tell(name, "There's no bot to remove.\n") }
  @dismiss_newest_bot(now)
}

// Its place in the roll.
fn Town.newest_bot(self) -> Int? { @roll.find_last_where(keeper => keeper is :bot(_, _)) }

// Only the newest ever leaves, so the others keep their numbers.
fn Town.dismiss_newest_bot(edit self, now: MonotonicTime) {
  bot = @roll.remove(@newest_bot() else panic("the town has a bot"))
  @tell_everyone("{bot.label()} has left. {@roll_call(now)}\n")
}

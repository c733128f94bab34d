// The game from start to finish. It takes a line and answers with paragraphs, and uses no ports.
// story.stet puts what happens into words, while a refusal is worded here, beside its rule.
import bytes { Bytes }
import random { Rng }
import ./calendar { Calendar, Week, last_week }
import ./commands { Command, Refusal, Request, refusal }
import ./diary { Diary }
import ./help
import ./mind { Link, Mind }
import ./outing { Outing, Signal }
import ./story
import ./trainer
import ./walk { Walk }
import ./world { Cue, Place }

type Phase = naming | home | out(Outing) | walking(Walk) | finished(Walk)

pub type Game {
  rng: Rng,
  mind: Mind,
  calendar: Calendar = Calendar(),
  diary: Diary = Diary(),
  pub readonly name: Text = "Biscuit",
  phase: Phase = :naming,
  words: List<Text> = [],  // in the order that they were first said
  has_pouch: Bool = true,
}
  // The puppy never eats more treats than the weeks have brought.
  claim @mind.treats_eaten <= @calendar.week * 10
  // A treat can't reach back into another outing, and the walk comes after the twelfth week.
  claim match @phase {
    :naming | :home => @mind.recent.is_empty()
    :out(outing) => outing.is_fresh_in(@mind) and outing.week == @calendar.week
    :walking(walk) => @calendar.week == 12 and walk.events.size < 8
    :finished(walk) => @calendar.week == 12 and walk.events.size == 8
  }
  // A word means nothing unless it has been said on an outing. So the trainer, who reports on
  // `words`, leaves out none that has a meaning.
  // allow(slow-guard): loading tests this, and a game has too few turns for more than 192 words
  claim every link, strength in @mind.links {
    if strength > 0 { uses_only(@words, link.cue) }
  }
  claim if @phase is :out(outing) {
    every event in outing.events {
      if event.scene.word is some(word) { @words.has(word) }
    }
  }

// All of a game is saved, luck included.
pub Game is Bytes { is_saved = true }

spec fn uses_only(words: [Text], cue: Cue) -> Bool {
  if cue is :word(word) | :word_in(word, _) { words.has(word) } else { true }
}

pub fn Game.new(seed: Int) -> Game { Game { rng: random.new(seed), mind: Mind() } }

fn Game.treats_left(self) -> Int { @calendar.treats_supplied() - @mind.treats_eaten }

// From the first outing until the walk is over, there's something to lose.
pub fn Game.is_under_way(self) -> Bool {
  match @phase {
    :naming | :finished(_) => false
    :out(_) => true
    :home | :walking(_) => not @diary.is_empty()
  }
}

// The answer to a line.
pub data Reply { paragraphs: List<Text>, prompt: List<Text> = [], request: Request? = none }

pub fn Game.play(edit self, line: Str) -> Reply fails Refusal {
  // Whatever is typed, a belief changes only with a treat, and only if its cue was just noticed.
  claim every link: Link {
    if @mind.strength(link) != (old @mind).strength(link) {
      @mind.treats_eaten == old @mind.treats_eaten + 1
        and @phase is :out(outing)
        and outing.has_just_shown(link.cue)
    }
  }

  // Asking to save or quit takes no turn, and uses no luck.
  claim if succeeds and result.request is not none { identical(self, old self) }

  // A line that's refused costs nothing.
  claim if fails { identical(self, old self) }

  command = match @phase {
    :naming => commands.parse_name(line)
    :home => commands.parse(line, @words, :home)
    :out(_) | :finished(_) => commands.parse(line, @words, :out)
    :walking(_) => commands.parse(line, @words, :walking)
  }

  paragraphs = @obey(command)
  request: Request? = if command is :request(asked) { asked } else { none }
  Reply { paragraphs, prompt: @prompt(), request }
}

fn Game.obey(edit self, command: Command) -> List<Text> {
  proved require command is not :name(_) or @phase is :naming
  claim if fails { identical(self, old self) }

  claim if command is :request(_) { identical(self, old self) }

  // Hearing from the trainer changes nothing, not even the luck.
  claim if command is :trainer | :beliefs | :all_beliefs | :ask(_) { identical(self, old self) }

  // The list that has faint beliefs is given only when it's asked for.
  claim command is :all_beliefs or trainer.all_beliefs never called

  // Only a treat teaches.
  claim command is :treat or identical(@mind.links, old @mind.links)

  // Once the walk has begun, all that the player can change is what they say at a stage.
  claim if old @phase is :walking(_) | :finished(_) {
    command is :signal(_) or identical(self, old self)
  }

  match command {
    :name(name) => @meet(name)
    :blank => @carry_on()
    :go(place) => @go(place)
    :signal(signal) => if @phase is :walking(_) { @walk_on(signal) } else { @take_turn(signal) }
    :treat => @treat()
    :pouch => @carry_treats(true)
    :pocket => @carry_treats(false)
    :home => @go_home()
    :rest => @rest()
    :diary(week) => @read_diary(week)
    :trainer => @consult(() => trainer.report(@name, @mind, @words))
    :beliefs => @consult(() => trainer.beliefs_except_faint(@name, @mind))
    :all_beliefs => @consult(() => trainer.all_beliefs(@name, @mind))
    :ask(scene) => @consult(() => trainer.predict(@name, @mind, scene))
    :help => help.lines()
    :request(_) => []
  }
}

// Says where things stand, and what the player can do next.
pub fn Game.prompt(self) -> List<Text> {
  match @phase {
    :naming => story.name_prompt(@name)
    :home => story.home_prompt(@calendar, @treats_left())
    :out(outing) => story.outing_prompt(@name, outing, @treats_left())
    :walking(walk) => story.walk_prompt(@name, walk)
    :finished(_) => story.end_prompt()
  }
}

// For a player who has come back. It has only what they've been shown already.
pub fn Game.reminder(self) -> List<Text> {
  situation: List<Text> = match @phase {
    :naming | :home => [story.where_treats_are(@has_pouch)]
    :out(outing) => [
      story.where_treats_are(@has_pouch),
      story.where_you_are(outing),
      story.fresh_in_mind(@mind.recent.map(memory => memory.action)),
    ]
    :walking(walk) | :finished(walk) => [walk.progress()]
  }

  story.welcome_back(@name, @calendar.week, @words) + situation
}

fn Game.meet(edit self, name: Text?) -> List<Text> {
  proved require @phase is :naming

  if name is some(chosen) { @name = chosen }
  @phase = :home
  help.first_advice(@name)
}

// Enter does the obvious thing: it watches the puppy, or takes a tired one home.
fn Game.carry_on(edit self) -> List<Text> {
  :out(outing) = @phase else return []
  if outing.is_over() { @go_home() } else { @take_turn(Signal {}) }
}

fn Game.refuse_unless_home(self) {
  match @phase {
    :home => {}
    :naming => fail refusal("The puppy needs a name first.")
    :out(_) => fail refusal("Finish this outing first, by typing home.")
    :walking(_) | :finished(_) => fail refusal("The twelve weeks are over.")
  }
}

fn Game.go(edit self, place: Place) -> List<Text> {
  @refuse_unless_home()
  if place == :park {
    fail refusal("The park is for the big walk, after week {last_week}.")
  }

  if not @calendar.is_open(place) {
    fail refusal("{@name} is too young for {place.label} until week {place.first_week}.")
  }

  @calendar.use_outing()
  outing = Outing(@calendar.week, place, edit @rng)
  reply: List<Text> = ["", story.setting_out(place, outing.quirk.label)]
  @phase = :out(outing)
  reply
}

fn Game.take_turn(edit self, signal: Signal) -> List<Text> {
  // The puppy meets the signal that was given, and the pouch only if it's being worn.
  claim if succeeds {
    @phase is :out(outing)
      and outing.events.last() is some(event)
      and outing.is_setting_of(event.scene, @has_pouch)
      and event.scene.word == signal.word
      and event.scene.lure == signal.lure
  }

  has_treats = @treats_left() > 0
  :out(outing) = edit @phase else fail refusal("You aren't on an outing.")
  if outing.is_over() {
    fail refusal("{@name} is too tired for more. Press Enter to call it a day.")
  }

  if signal.lure is not none and not has_treats { fail refusal("You have no treat to lure with.") }

  event = outing.take_turn(signal, @has_pouch, edit @mind, edit @rng)
  var reply: List<Text> = [story.event(@name, event, outing.turns_taken)]
  if signal.word is some(word) and not @words.has(word) {
    @words.push(word)
    reply.append(story.new_word(@name, word))
  }

  reply
}

fn Game.treat(edit self) -> List<Text> {
  // On an outing, a treat that's in stock can always be given for something new.
  claim succeeds
    == (old @phase is :out(_)
      and old @mind.treats_eaten < @calendar.week * 10
      and not (old @mind).recent.is_empty())

  // The puppy really gets it, as one reward.
  claim if succeeds {
    Mind.reward.calls.size == 1 and @mind.treats_eaten == old @mind.treats_eaten + 1
  }

  claim before Outing.treat(_, has_pouch, _, _) { has_pouch == old @has_pouch }

  has_treats = @treats_left() > 0
  :out(outing) = edit @phase else fail refusal("Treats are for outings.")
  if not has_treats { fail refusal("You're out of treats.") }
  if @mind.recent.is_empty() {
    fail refusal("{@name} hasn't done anything new to reward yet.")
  }

  [story.treat(@name, outing.treat(@has_pouch, edit @mind, edit @rng))]
}

fn Game.carry_treats(edit self, has_pouch: Bool) -> List<Text> {
  if @phase is :walking(_) | :finished(_) { fail refusal("The twelve weeks are over.") }

  @has_pouch = has_pouch
  [story.treats_moved(has_pouch)]
}

fn Game.go_home(edit self) -> List<Text> {
  :out(outing) = @phase else fail refusal("You aren't on an outing.")

  var reply: List<Text> = [story.home_again(@name)]
  reply.append(@diary.record(@name, outing))
  @mind.forget_recent()
  @phase = :home
  if @calendar.outings_left == 0 { reply.append(@end_week()) }
  reply
}

fn Game.rest(edit self) -> List<Text> {
  @refuse_unless_home()

  reply: List<Text> = [story.resting(@name)]
  reply + @end_week()
}

fn Game.end_week(edit self) -> List<Text> {
  proved require @phase is :home

  if @calendar.week == last_week { return @start_walk() }

  @calendar.next_week()
  var reply = story.new_week(@name, @calendar.week)
  if @calendar.is_trainer_due() {
    reply.append(trainer.visit(@name, @mind, @words, @calendar.week))
  }

  reply
}

// The trainer only ever speaks of the mind as it is now, so nothing that she says can be stale.
fn Game.consult(self, question: fn() -> List<Text>) -> List<Text> {
  is_here = @phase is :finished(_) or (@phase is :home and @calendar.is_trainer_due())
  if not is_here {
    fail refusal(
      "The trainer isn't here. She comes at the start of every second week, and after the walk."
    )
  }

  question()
}

fn Game.start_walk(edit self) -> List<Text> {
  proved require @calendar.week == last_week

  @phase = :walking(Walk())
  story.walk_opening(@name, @words)
}

fn Game.walk_on(edit self, signal: Signal) -> List<Text> {
  claim identical(@mind.links, old @mind.links) and @mind.treats_eaten == old @mind.treats_eaten
  claim before Walk.step(_, word, _, _) { word == signal.word }

  :walking(walk) = edit @phase else panic("only a walk has stages")
  if signal.lure is not none { fail refusal("There's no luring in the park.") }

  stage = walk.next_stage() else panic("a walk that's over is finished")
  event = walk.step(signal.word, edit @mind, edit @rng)
  var reply: List<Text> = [
    "{story.event(@name, event, walk.events.size)} {stage.outcome(event.action)}",
  ]
  if walk.next_stage() is none {
    reply.extend(["", walk.ending(@name), ""])
    reply.append(trainer.debrief(@name, @mind, walk))
    @phase = :finished(walk)
  }

  reply
}

fn Game.read_diary(self, week: Week?) -> List<Text> {
  var pages = @diary.pages(@name, week)
  if week is none and @phase is :finished(walk) { pages.append(diary.walk_entry(@name, walk)) }
  if pages.is_empty() { [story.blank_page] } else { pages }
}

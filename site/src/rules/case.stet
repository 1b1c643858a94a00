// One household's morning: what the keeper knows of it, beside what really happened.
import ./delivery { Cause, drinking_share }
import ./inquiry { Account, Finding, Manner, Subject, Truth, is_accurate, is_honest }
import ./judgment { Outcome, Verdict }
import ./luck { Hardship }
import ./motive { hold_back }
import ./sent_water { Reception, cups_to_send }
import ./village { Family }
import ./water { Cups }
import ./weather { Cover, Day }

// All that the keeper knows about a delivery.
pub data Jar {
  family: Family,
  day: Day,
  mark: Cups,
  delivered: Cups,
  cover: Cover,
  manner: Manner,
  rumor: Hardship? = none,
  // The most that the cellar could hold from earlier days, going by the keeper's own notes.
  most_from_before: Cups = 0,
  account: Account? = none,
  findings: List<Finding> = [],
  verdict: Verdict? = none,
  // What the household handed over when it was accused.
  paid: Cups = 0,
  was_sent_water: Bool = false,
}

// The fine is no more than a household's drinking share, so the innocent can pay it as readily as
// the guilty, and paying gives nothing away.
pub const largest_fine = drinking_share

pub fn Jar.shortfall(self) -> Int { @mark - @delivered }

pub fn Jar.is_short(self) -> Bool {
  claim result == (@shortfall() > 0)

  @delivered < @mark
}

pub fn Jar.awaits_verdict(self) -> Bool { @is_short() and @verdict is none }

pub fn Jar.finding_on(self, subject: Subject) -> Finding? {
  claim (result is none) == (every finding in @findings { finding.subject != subject })
  claim if result is some(finding) { finding.subject == subject and @findings.has(finding) }

  @findings.first_where(finding => finding.subject == subject)
}

pub fn Jar.found(self, subject: Subject) -> Cups? {
  claim (result is none) == (every finding in @findings { finding.subject != subject })
  claim if result is some(cups) {
    any finding in @findings { finding.subject == subject and finding.cups == cups }
  }

  @finding_on(subject)?.cups
}

pub fn Jar.was_searched(self) -> Bool { @found(:cellar) is not none }

pub fn Jar.has_proof(self) -> Bool { @found(:cellar) is some(cups) and cups > 0 }

pub fn Jar.was_inspected(self) -> Bool { not @findings.is_empty() }

// The missing cups that inspections have traced to one cause. A search can't tell last night's
// water from older water, so it counts only for the cups that can't be older.
pub fn Jar.traced_to(self, cause: Cause) -> Cups {
  match cause {
    :dry => @found(:gauge) else 0
    :torn => @found(:net) else 0
    :spilled => @found(:path) else 0
    :need => @found(:kitchen) else 0
    :hidden => max(0, (@found(:cellar) else 0) - @most_from_before)
  }
}

pub fn Jar.accounted_for(self) -> Cups { Cause.all.sum(cause => @traced_to(cause)) }

pub fn Jar.unexplained(self) -> Int { @shortfall() - @accounted_for() }

// The most that the cellar could hold when this day is over. Any cup that's unexplained may have
// gone into it, and so may the keeper's water.
pub fn Jar.most_left_in_cellar(self) -> Cups {
  claim result == could_be_left(self)

  at_dawn: Int = @found(:cellar) else (@most_from_before + @unexplained())
  max(0, at_dawn - @paid) + if @was_sent_water { cups_to_send } else { 0 }
}

// The README's three steps, in its own figures.
pub spec fn could_be_left(jar: Jar) -> Int {
  elsewhere = (jar.found(:gauge) else 0)
    + (jar.found(:net) else 0)
    + (jar.found(:path) else 0)
    + (jar.found(:kitchen) else 0)
  at_dawn: Int = match jar.found(:cellar) {
    some(cups) => cups
    none => jar.most_from_before + jar.mark - jar.delivered - elsewhere
  }

  max(0, at_dawn - jar.paid) + if jar.was_sent_water { 3 } else { 0 }
}

// The cups that an accusation would bring in: all that a search has turned up, or else a fine.
pub fn Jar.demand(self) -> Cups {
  // Without proof, nobody pays more than they were short, or more than a day's drinking water.
  claim @found(:cellar) == result or result <= min(3, max(0, @mark - @delivered))

  // Nothing that a search has turned up is left behind, and no accusation is free.
  claim if @found(:cellar) is some(cups) { result >= cups }
  claim if @delivered < @mark { result > 0 }

  if @found(:cellar) is some(cups) and cups > 0 { return cups }
  @shortfall().clamp(0, largest_fine)
}

pub type Case {
  pub readonly jar: Jar,
  pub readonly truth: Truth,
  // What came of the keeper's water, once dusk has settled that.
  pub readonly reception: Reception? = none,
}
  claim @jar.mark == @truth.delivery.mark and @jar.delivered == @truth.delivery.books.delivered
  // An inspection always tells the truth about the one thing inspected.
  claim every finding in @jar.findings { is_accurate(finding, @truth) }
  // A household that hid nothing that night never lies when it's asked.
  claim if @jar.account is some(account) and @truth.delivery.books.hidden == 0 {
    is_honest(account, @truth)
  }
  claim follows_from_motive(@truth)
  // The keeper's notes allow for all the older water that's really in the cellar.
  claim 0 <= @truth.cellar - @truth.delivery.books.hidden <= @jar.most_from_before
  claim @jar.paid == 0 or @jar.verdict == :accuse
  claim @reception is none or (@jar.was_sent_water and @jar.verdict is not none)
  claim if @jar.was_sent_water { @jar.is_short() }
  // Nothing that the keeper does alters what happened.
  claim every method { identical(@truth, old @truth) }

// A household holds water back only because of its own need and its view of the keeper's fairness.
pub spec fn follows_from_motive(truth: Truth) -> Bool {
  night = truth.delivery.books
  held = hold_back(night.collected - drinking_share, truth.hardship?.cups else 0, truth.trust)
  night.used == drinking_share + held.drunk and night.hidden == held.hidden
}

pub proof fn the_figures_are_true(case: Case) {
  spec jar = case.jar
  spec night = case.truth.delivery
  claim jar.accounted_for() + jar.unexplained() == night.mark - night.books.delivered
  claim jar.accounted_for() >= 0 and jar.unexplained() >= 0

  // No cup is put down to a cause that didn't take it, so old water never passes for a new theft.
  claim every cause: Cause { jar.traced_to(cause) <= night.lost_to(cause) }

  // An inspection accounts for all that its cause took, and so does a search if no water can be
  // older.
  claim jar.traced_to(:dry) == if jar.found(:gauge) is none { 0 } else { night.lost_to_gap }
  claim jar.traced_to(:torn) == if jar.found(:net) is none { 0 } else { night.lost_to_tear }
  claim jar.traced_to(:spilled) == if jar.found(:path) is none { 0 } else { night.books.spilled }
  claim jar.traced_to(:need) == if jar.found(:kitchen) is none { 0 } else { night.books.used - 3 }
  claim if not jar.was_searched() { jar.traced_to(:hidden) == 0 }
  claim if jar.was_searched() and jar.most_from_before == 0 {
    jar.traced_to(:hidden) == night.books.hidden
  }
}

// Talk, an answer, a verdict, its payment and sent water change neither figure.
pub proof fn only_inspections_count(jar: Jar, other: Jar) {
  require other.findings == jar.findings and other.most_from_before == jar.most_from_before
  require other.shortfall() == jar.shortfall()
  claim every cause: Cause { other.traced_to(cause) == jar.traced_to(cause) }
  claim other.accounted_for() == jar.accounted_for() and other.unexplained() == jar.unexplained()
}

pub fn Case.new(
  family: Family,
  day: Day,
  cover: Cover,
  rumor: Hardship?,
  most_from_before: Cups,
  take truth: Truth,
) -> Case {
  proved require follows_from_motive(truth)
  proved require 0 <= truth.cellar - truth.delivery.books.hidden <= most_from_before

  jar = Jar {
    family,
    day,
    mark: truth.delivery.mark,
    delivered: truth.delivery.books.delivered,
    cover,
    manner: inquiry.manner_of(family, truth.trust),
    rumor,
    most_from_before,
  }

  Case { jar, truth }
}

pub fn Case.ask(edit self) { @jar.account = inquiry.account_of(@jar.family, @truth) }

pub fn Case.inspect(edit self, subject: Subject) {
  // The keeper learns one thing, about that subject, and nothing else.
  claim @jar == Jar { ..old @jar, findings: @jar.findings }
  claim @jar.findings == old @jar.findings + [inquiry.inspect(@truth, subject)]

  @jar.findings.push(inquiry.inspect(@truth, subject))
}

pub fn Case.judge(edit self, verdict: Verdict) {
  @jar.paid = if verdict == :accuse { @jar.demand() } else { 0 }
  @jar.verdict = verdict
}

// Whether water has been sent, and still stands at the door.
pub fn Case.awaits_dusk(self) -> Bool { @jar.was_sent_water and @reception is none }

pub spec fn Case.with_reception(self, reception: Reception?) -> Case { Case { ..self, reception } }

pub fn Case.send_water(edit self) {
  proved require @jar.is_short()

  @jar.was_sent_water = true
}

pub fn Case.take_in_sent_water(edit self, reception: Reception) {
  proved require @awaits_dusk() and @jar.verdict is not none

  @reception = reception
}

pub fn Case.outcome(self) -> Outcome? {
  claim result
    == @jar.verdict.map(verdict => judgment.outcome_of(verdict, @truth, @jar.was_searched()))

  // A keeper who searched the cellar that morning wasn't fooled, and no other pardoned knowingly.
  spec has_search = any finding in @jar.findings { finding.subject == :cellar }
  claim if result == :fooled { not has_search }
  claim if result == :pardoned { has_search }

  judgment.outcome_of(try @jar.verdict, @truth, @jar.was_searched())
}

// The three ways in which a keeper learns anything: by watching, by asking and by inspecting.
import ./delivery { Cause, Delivery, drinking_share }
import ./luck { Alibi, Hardship }
import ./motive { Trust }
import ./village { Family }
import ./water { Cups }

// The facts of one household's morning. The keeper sees them whole only in the chronicle.
pub data Truth {
  delivery: Delivery,
  hardship: Hardship?,
  alibi: Alibi,
  // These two are as they were at dawn. The cellar has what was hidden on earlier nights too.
  trust: Trust,
  cellar: Cups,
}

pub type Manner = secretive | wary | civil | open

pub fn manner_of(family: Family, trust: Trust) -> Manner {
  seeming = trust + family.front
  if seeming >= 70 { return :open }
  if seeming >= 52 { return :civil }
  if seeming >= 32 { :wary } else { :secretive }
}

pub proof fn trust_never_makes_a_family_colder(family: Family, trust: Trust, more: Trust) {
  require more >= trust
  claim Int(manner_of(family, more)) >= Int(manner_of(family, trust))
}

// What a household says when it's asked.
pub type Account = blames(Alibi) | pleads(Hardship) | confesses | refuses

// With this much trust, a household that has hidden water will own up to it.
const candid_trust = 58
const sullen_trust = 38

pub fn account_of(family: Family, truth: Truth) -> Account {
  // A household that has hidden nothing never lies, and never confesses.
  claim if truth.delivery.books.hidden == 0 { is_honest(result, truth) }

  has_hidden = truth.delivery.books.hidden > 0
  if has_hidden and truth.trust >= candid_trust { return :confesses }
  if truth.trust + family.front < sullen_trust { return :refuses }

  // Half of the truth makes a better story than a lie does.
  if truth.hardship is some(hardship) and truth.delivery.lost_to(:need) > 0 {
    return :pleads(hardship)
  }

  for mishap in Alibi.all {
    if truth.delivery.lost_to(cause_of(mishap)) > 0 { return :blames(mishap) }
  }

  if has_hidden { :blames(truth.alibi) } else { :refuses }
}

// An answer is about last night, and gives away nothing that was hidden before.
pub proof fn an_answer_keeps_the_cellar_secret(family: Family, truth: Truth, cellar: Cups) {
  claim account_of(family, Truth { ..truth, cellar }) == account_of(family, truth)
}

pub table cause_of(alibi: Alibi) -> Cause {
  :dry     => :dry
  :torn    => :torn
  :spilled => :spilled
}

pub fn is_true(account: Account, truth: Truth) -> Bool {
  claim result == is_honest(account, truth)

  match account {
    :blames(mishap) => truth.delivery.lost_to(cause_of(mishap)) > 0
    :pleads(hardship) => truth.hardship == hardship and truth.delivery.lost_to(:need) > 0
    :confesses => truth.delivery.books.hidden > 0
    :refuses => true
  }
}

// This shares no helper with the code that chooses an answer, so one slip can't change both.
pub spec fn is_honest(account: Account, truth: Truth) -> Bool {
  match account {
    :blames(:dry) => truth.delivery.lost_to_gap > 0
    :blames(:torn) => truth.delivery.lost_to_tear > 0
    :blames(:spilled) => truth.delivery.books.spilled > 0
    :pleads(hardship) => truth.hardship == hardship and truth.delivery.books.used > drinking_share
    :confesses => truth.delivery.books.hidden > 0
    :refuses => true
  }
}

// The gauge is a mossy stone beside each net, which shows how much fog really came.
pub type Subject = gauge | net | path | cellar | kitchen

// The cups that a gap took, that a tear lost, that wet the path, that lie in the cellar or that
// were drunk for a hardship. Only the kitchen shows a hardship, and it does even if that cost no
// cup.
pub data Finding { subject: Subject, cups: Cups, hardship: Hardship? = none }

pub fn inspect(truth: Truth, subject: Subject) -> Finding {
  claim result.subject == subject and is_accurate(result, truth)

  cups = match subject {
    :gauge => truth.delivery.lost_to(:dry)
    :net => truth.delivery.lost_to(:torn)
    :path => truth.delivery.lost_to(:spilled)
    :cellar => truth.cellar
    :kitchen => truth.delivery.lost_to(:need)
  }

  Finding { subject, cups, hardship: if subject == :kitchen { truth.hardship } else { none } }
}

pub spec fn is_accurate(finding: Finding, truth: Truth) -> Bool {
  finding == Finding { subject: :gauge, cups: truth.delivery.lost_to_gap }
    or finding == Finding { subject: :net, cups: truth.delivery.lost_to_tear }
    or finding == Finding { subject: :path, cups: truth.delivery.books.spilled }
    or finding == Finding { subject: :cellar, cups: truth.cellar }
    or (finding.subject == :kitchen
      and finding.cups == truth.delivery.books.used - drinking_share
      and finding.hardship == truth.hardship)
}

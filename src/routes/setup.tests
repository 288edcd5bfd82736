import json
import server/scenarios { anonymous, kill, start }
import ../election { Election }
import ../requests { log_in, refusal, request_session }
import ../samples { morning }
import ../scenes { with_election, with_server }

with scenarios

test "there's no election until the manager sets one up" {
  with_server(() => {
    expect anonymous().put("/election", json.encode(samples.election())).status() == 401
    expect anonymous().get("/election").status() == 404
  })
}

test "nothing can be planned, projected or booked until there's an election" {
  with_server(() => {
    manager = log_in("meg")
    for reply in [
      manager.get("/plan"),
      manager.post("/plan", ""),
      manager.get("/projection"),
      request_session(manager, :checking, morning(3)),
    ] {
      expect refusal(reply) == "409 no_election"
    }
  })
}

test "anyone can read the election, even after a crash" {
  with_election(_ => {
    kill()
    start([])
    expect anonymous().get("/election").body == json.encode(samples.election())
  })
}

test "settings that make no sense are refused" {
  with_election(manager => {
    for (good, bad) in [
      (`"Blue"`, `"red "`),
      (`,"Blue","Green"`, ""),
      (`"notice_hours":24`, `"notice_hours":0`),
      (`"per_table_hour":100`, `"per_table_hour":0`),
    ] {
      body = json.encode(samples.election()).replace(good, bad)
      expect manager.put("/election", body).status() == 400
    }
  })
}

fn settings_with(affiliations: [Str]) -> Text {
  json.encode(samples.election()).replace(`["Red","Blue","Green"]`, json.encode(affiliations))
}

test "look-alike affiliations are refused as Red and red are" {
  with_election(manager => {
    usual = manager.put("/election", settings_with(["Red", "red"]))
    for (one, other) in [
      ("Red Party", "Red  Party"),
      ("Red Party", "redparty"),
      ("Red Party", "Red\u{a0}Party"),
      ("Red", "Red\u{200b}"),
      ("Blue", "\u{200b}"),
    ] {
      reply = manager.put("/election", settings_with([one, other]))
      expect reply.status() == 400 and reply.body == usual.body
    }

    expect manager.put("/election", settings_with(["Red Party", "Red Party 2"])).status() == 200
    expect anonymous().get("/election").json_at("affiliations") == `["Red Party","Red Party 2"]`
  })
}

test "Turkish names that differ in case are different, but Straße and STRASSE are the same" {
  with_election(manager => {
    expect manager.put("/election", settings_with(["İyi Parti", "İYİ PARTİ"])).status() == 200
    expect manager.put("/election", settings_with(["Straße", "STRASSE"])).status() == 400
  })
}

test "an affiliation has at most 100 bytes, however few letters that is" {
  with_election(manager => {
    longest = "\u{e9}".repeat(50)
    expect manager.put("/election", settings_with(["Red", longest])).status() == 200
    expect manager.put("/election", settings_with(["Red", "{longest}x"])).status() == 400
  })
}

// These come from across Unicode's lists of whitespace and of default ignorables.
const spaces = " \t\n\u{85}\u{a0}\u{1680}\u{2003}\u{2028}\u{202f}\u{3000}"

const invisibles =
  "\u{ad}\u{34f}\u{115f}\u{200b}\u{200d}\u{202e}\u{2060}\u{3164}\u{fe0f}\u{feff}\u{e0041}"

// Each row is one party, in several spellings. The first has no name.
const parties: List<[Text; 3]> = [
  ["", "", ""],
  ["red", "RED", "rEd"],
  ["red2", "RED2", "Red2"],
  ["r\u{e9}d", "R\u{c9}D", "re\u{301}d"],
  ["red-", "RED-", "Red-"],
  ["σος", "ΣΟΣ", "Σοσ"],
]

type Party = Int where 0 <= it <= 5
type Spelling = Int where 0 <= it <= 2
data Disguise { party: Party, spelling: Spelling, insertions: [(u8, u8); 3] }

fn Disguise.name(self) -> Text {
  unseen = (spaces + invisibles).char_list()
  var pieces = parties[@party][@spelling].char_list().map(char => "{char}")
  for (at, which) in @insertions {
    pieces.insert(Int(at) % (pieces.size + 1), "{unseen[Int(which) % unseen.size]}")
  }

  pieces.join("")
}

test "a list is taken just if it names each party once, however it's disguised" (
  lists: [[Disguise; 3]; 20],
) {
  with_election(manager => {
    var saved = json.encode(samples.election())
    for list in lists {
      names = list.map(disguise => disguise.name())
      named = Set.of(list.map(disguise => disguise.party))
      is_fair = named.size == list.size and not named.has(0)
      settings = settings_with(names.map(name => name[..]))
      expect manager.put("/election", settings).status() == if is_fair { 200 } else { 400 }
      if is_fair { saved = settings }
      expect anonymous().get("/election").body == saved
    }
  })
}

test "look-alikes that were saved on one list are told apart, until one of them leaves it" {
  saved = Election { ..samples.election(), affiliations: ["Red", "R e d"] }
  expect saved.tells_apart("Red", "R e d") and not saved.tells_apart("Red", "Red")
  expect not samples.election().tells_apart("Red", "R e d")
}

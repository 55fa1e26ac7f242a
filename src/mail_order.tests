// The order in which a relay accepts mail. The usual fake relay takes each mail as it arrives, and
// only delays its reply, so these scenes have one of their own.
import net
import random
import streams
import tasks
import server/scenarios { start, wait }
import ./clubs { Club, small_club }
import ./helpers {
  address_of, cancel_run, confirm_guide, dismiss_notices, move_run, release_guide, signed_in, told,
}
import ./main { play_beside }
import ./people

with scenarios, Relay = Mailroom {}

shared port Relay = Mailroom { stall_next, take_stall, accept, accepted_for }

// Both lists are by address, and `accepted` has the first line of each mail.
type Mailroom { stalls: List<(Text, Duration)> = [], accepted: List<(Text, Text)> = [] }

fn Mailroom.stall_next(edit self, name: Str, time: Duration) {
  @stalls.push((address_of(name), time))
}

fn Mailroom.take_stall(edit self, to: Str) -> Duration {
  at = @stalls.find_where(stall => stall.0 == to) else return 0s
  @stalls.remove(at).1
}

fn Mailroom.accept(edit self, to: Str, news: Str) { @accepted.push((Text(to), Text(news))) }

fn Mailroom.accepted_for(self, name: Str) -> List<Text> {
  @accepted.filter(mail => mail.0 == address_of(name)).map(mail => copy mail.1)
}

fn serve_relay() {
  listener = net.listen("127.0.0.1", 2525) catch _ { panic("the port is free") }
  tasks.workers(
    max_tasks: 100,
    () => listener.next_client(),
    client => {
      take_mail(client) catch _ { return }
    },
  )
}

fn take_mail(client: net.Conn) {
  var lines = streams.LineReader.new(1000), to = "", message: Text? = none
  client.add("220 relay\r\n")
  while client.next_line(edit lines) {
    line = lines.line().utf8_lossy()
    if message is some(text) {
      if line != "." {
        message = "{text}{line}\n"
        continue
      }

      _ = tasks.sleep(Relay.take_stall(to))
      body = text.cut_text("\n\n").1 else panic("it has no body")
      Relay.accept(to, body.replace("=\n", "").lines()[0])
      message = none
    } else if line.strip_prefix("RCPT TO:<") is some(rest) {
      to = rest.cut('>').0
    } else if line == "DATA" {
      message = ""
      client.add("354 go on\r\n")
      continue
    }

    client.add("250 ok\r\n")
  }
}

// The club's invitations go through the usual relay.
fn play_with_relay(scene: fn(Club)) {
  play_beside(serve_relay, () => {
    club = small_club()
    start(["SMTP=127.0.0.1:2525"])
    scene(club)
  })
}

test "a stalled mail of a move isn't the last, and holds up nobody else's" {
  play_with_relay(club => {
    Relay.stall_next("Gus", 10s)
    move_run(club.captain, club.run, "10:00", "the north gate")
    wait(3s)
    move_run(club.captain, club.run, "11:00", "the north gate")
    wait(1s)
    news = "The 10:00 am run on Saturday 6 March now meets at 11:00 am at the north gate."
    expect Relay.accepted_for("Fay").size == 2 and Relay.accepted_for("Fay").last() == news
    wait(1m)
    expect Relay.accepted_for("Gus").last() == news and told(club.gus.client) == [news]
  })
}

test "a stalled mail of a confirmation doesn't come after the release" {
  play_with_relay(club => {
    Relay.stall_next("Gus", 10s)
    confirm_guide(club.rae, club.run, club.gus)
    wait(3s)
    release_guide(club.rae, club.run, club.gus)
    wait(1m)
    expect Relay.accepted_for("Gus").last()
      == "Rae no longer needs you as their guide on Saturday 6 March, 9:00 am. Rae has chosen to change guide."
  })
}

// What Gus's last mails should say.
type Facts {
  minute: Int = 0,
  run_news: Text? = none,
  is_canceled: Bool = false,
  is_paired: Bool = false,
  is_disabled: Bool = false,
  has_dismissed: Bool = false,
}

fn Facts.time(self) -> Text { "9:{@minute.zero_pad(2)}" }

fn take_step(edit club: Club, edit facts: Facts, choice: Int) {
  match choice {
    0..=2 if not facts.is_canceled => {
      was = facts.time()
      facts.minute += 5
      move_run(club.captain, club.run, "0{facts.time()}", "the pier")
      facts.run_news =
        "The {was} am run on Saturday 6 March now meets at {facts.time()} am at the pier."
    }
    3 if not facts.is_canceled => {
      cancel_run(club.captain, club.run)
      facts.is_canceled = true
      facts.run_news = "The run on Saturday 6 March, {facts.time()} am has been canceled."
    }
    4..=7 if not facts.is_canceled and not facts.is_disabled => {
      if facts.is_paired {
        release_guide(club.rae, club.run, club.gus)
      } else {
        confirm_guide(club.rae, club.run, club.gus)
      }

      facts.is_paired = not facts.is_paired
    }
    8..=9 if not facts.is_disabled => {
      if not told(club.gus.client).is_empty() { facts.has_dismissed = true }
      dismiss_notices(club.gus.client)
    }
    10..=11 => {
      facts.is_disabled = not facts.is_disabled
      facts.is_paired = facts.is_paired and facts.is_canceled
      club.captain.send(Server.people.set_disabled(club.gus.id, facts.is_disabled))
      if not facts.is_disabled { club.gus.client = signed_in("Gus") }
    }
    else => {}
  }
}

test "whatever happens while mail is stalled, the last on each subject is the latest news" {
  set_time_limit(5m)
  play_with_relay(fresh_club => {
    var rng = random.new(each(1..=120)), club = fresh_club, facts = Facts {}
    for _ in 0..2 + rng.below(5) {
      Relay.stall_next("Gus", 10s * rng.below(3))
      take_step(edit club, edit facts, rng.below(12))
      wait(1s * rng.below(4))
    }

    wait(5m)
    mails = Relay.accepted_for("Gus")
    of_run = mails.filter(mail => mail.starts_with("The "))
    of_pairing = mails.filter(mail => not of_run.has(mail))

    // Someone who is disabled isn't told of a run, and news that has been read can be left out.
    if not facts.is_disabled and not (facts.has_dismissed and mails.is_empty()) {
      expect of_run.last() == facts.run_news
      if facts.is_canceled { expect mails.last() == facts.run_news }
    }

    if of_pairing.last() is some(last) and not facts.is_canceled {
      expect last.starts_with("Rae has confirmed you") == facts.is_paired
    }
  })
}

// The stall is longer than the server waits, so each of his mails fails, and is tried again.
test "however much of one person's mail is stalled, and for however long, others get theirs" {
  set_time_limit(2m)
  play_with_relay(club => {
    for _ in 0..100 { Relay.stall_next("Gus", 15m) }
    pause = each(0s, 2m, 47m)
    for minute in 10..22 {
      move_run(club.captain, club.run, "09:{minute}", "the pier")
      wait(1s)
      expect Relay.accepted_for("Fay").size == minute - 9
      wait(pause)
    }
  })
}

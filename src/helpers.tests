// Short ways for tests to describe players, conditions and a busy server.
import cores
import tasks
import server/slots
import ./condition { Apart, ColorLimit, Condition, SitOut }
import ./entry { Need }
import ./job { Job, Pace }
import ./lane { Lane }
import ./memory { Memory }
import ./pairing { Board }
import ./round { Problem }
import ./section { Game, Names, Player, PlayerId, Score, Section }
import ./timer { Deadline }

// In `games`, "w:bob b:cy" means White against bob, and then Black against cy.
pub fn player(id: Str, score: Score, games: Str = "", has_sat_out: Bool = false) -> Player {
  Player { id, score, games: games.words().map(word => game(word)), has_sat_out }
}

fn game(word: Str) -> Game {
  Game { opponent: word[2..], color: if word.starts_with("w:") { :white } else { :black } }
}

// They're named p0, p1 and so on, and have no points or games.
pub fn newcomers(count: Size) -> List<Player> { List.filled_by(count, at => player("p{at}", 0)) }

pub fn withdrawn(id: Str) -> Player { Player { id, score: 0, is_active: false } }

pub fn apart(ids: Str) -> Condition { :apart(Apart { players: Frozen.of(id_list(ids)) }) }

// With no ids, it covers everyone.
pub fn color_limit(ids: Str = "") -> Condition {
  :color_limit(ColorLimit { players: if ids == "" { none } else { Frozen.of(id_list(ids)) } })
}

pub fn board(white: Str, black: Str) -> Condition { :board(Board { white, black }) }

pub fn sit_out(id: Str) -> Condition { :sit_out(SitOut { player: id }) }

fn id_list(ids: Str) -> List<PlayerId> { ids.words().map(id => PlayerId(id)) }

pub fn problem_for(
  roster: [Player],
  conditions: [Condition] = [],
  forced: Names? = none,
) -> Problem {
  Problem {
    section: Frozen.of(Section(copy roster)),
    conditions: Frozen.of(copy conditions),
    forced,
  }
}

// Takes all of a lane's places for a while, as long searches would.
pub fn hold(full: Lane, time: Duration) {
  tasks.each_index(cores.count(), _ => {
    _ = slots.run_when_free(full.name, () => cores.count(), forever, () => tasks.sleep(time))
  })
}

// Stands for another connection.
pub fn new_caller() -> tasks.UnitId {
  tasks.isolated(() => tasks.current_unit()) catch _ { panic("nothing can stop this") }
}

// It starts now, and asks for no memory, so it never waits for any.
pub fn new_job(allowed: Duration, player_count: Size, pace: Pace = Pace {}) -> Job {
  reservation = Memory.join(
    Need { lane: :in_place, section: 0, search: 0 },
    tasks.current_unit(),
  ) catch _ {
    panic("a job that needs nothing was turned away")
  }

  Job(Deadline(Clock.monotonic(), allowed), player_count, reservation, pace)
}

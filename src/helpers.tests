// Short ways for tests to describe players, and a busy server.
import cores
import tasks
import server/slots
import ./lane { Lane }
import ./section { Game, Player, Score }

// In `games`, "w:bob b:cy" means White against bob, and then Black against cy.
pub fn player(id: Str, score: Score, games: Str = "", has_sat_out: Bool = false) -> Player {
  Player { id, score, games: games.words().map(word => game(word)), has_sat_out }
}

fn game(word: Str) -> Game {
  Game { opponent: word[2..], color: if word.starts_with("w:") { :white } else { :black } }
}

pub fn withdrawn(id: Str) -> Player { Player { id, score: 0, is_active: false } }

// Takes all of a lane's places for a while, as long searches would.
pub fn hold(full: Lane, time: Duration) {
  tasks.each_index(cores.count(), _ => {
    _ = slots.run_when_free(full.name, () => cores.count(), forever, () => tasks.sleep(time))
  })
}

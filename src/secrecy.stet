// Proves that until a game is over, nothing that's said about it depends on what was pushed. Take
// two games that differ only in that. They stay so whatever happens, and they read the same.
// Nothing here runs. If the lobby gets a new way to change or describe a game, add it here.
import ./field { Color }
import ./game { Game, Stage, look_alike }
import ./moves { Move }
import ./report

// Every way in which the lobby changes a game.
pub type Event =
  | join
  | leave(Color)
  | cut_off(Color)
  | come_back(Color)
  | move(Color, Move)
  | time_up

type Reply = seated(Color) | told(Text) | refused(game.Refusal) | misfit(field.Misfit) | silence

fn reply_to(edit game: Game, event: Event) -> Reply {
  {
    match event {
      :join => return :seated(game.sit())
      :move(color, move) => return :told(moves.make(edit game, color, move))
      :leave(color) => game.leave(color)
      :cut_off(color) => game.cut_off(color)
      :come_back(color) => game.come_back(color)
      :time_up => game.stop_waiting()
    }
  } catch e {
    return match e {
      game.Refusal(reason) => :refused(reason)
      field.Misfit(reason) => :misfit(reason)
    }
  }

  :silence
}

// The news of a push is the same whichever push it was.
pub fn pushes_look_alike(
  edit a: Game,
  edit b: Game,
  color: Color,
  a_push: Move,
  b_push: Move,
) -> ProofOnly<Bool> fails nothing {
  proved require look_alike(a, b), a_push is :push(_, _), b_push is :push(_, _)
  claim result

  :told(a_news) = reply_to(edit a, :move(color, a_push)) else return proof_only(true)
  :told(b_news) = reply_to(edit b, :move(color, b_push)) else return proof_only(true)
  proof_only(a_news == b_news and look_alike(a, b))
}

// Nobody can find out a push by trying something, since even a refusal is the same.
pub fn events_tell_nothing(edit a: Game, edit b: Game, event: Event) -> ProofOnly<Bool>
    fails nothing {
  proved require look_alike(a, b)
  claim result

  a_reply = reply_to(edit a, event)
  b_reply = reply_to(edit b, event)

  // A piece is by far the longest case, so it's proved by itself.
  prove a_reply == b_reply
  prove if event is :move(_, :stand(_, _)) { look_alike(a, b) }
  prove if event is not :move(_, :stand(_, _)) { look_alike(a, b) }
  proof_only(a_reply == b_reply and look_alike(a, b))
}

// Every way in which the lobby describes a game, but for `replay.frames`. That claims to give
// nothing until the game is over.
pub proof fn reports_tell_nothing(
  a: Game,
  b: Game,
  id: Int,
  viewer: Color,
  news: Str,
  before: Stage,
  move_time: Duration,
  time_left: Duration?,
) {
  require look_alike(a, b), a.stage is not :over

  claim report.summary(id, a) == report.summary(id, b)
  claim report.awaited(a) == report.awaited(b)
  claim report.status(a) == report.status(b)
  claim report.with_status(news, a) == report.with_status(news, b)
  claim report.view(a, viewer) == report.view(b, viewer)
  claim report.welcome_back(a, viewer, time_left) == report.welcome_back(b, viewer, time_left)
  claim report.update(a, before, move_time) == report.update(b, before, move_time)
}

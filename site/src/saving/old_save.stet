// The save from before the page had a hallway, which holds one childhood. It's only ever read.
import json { Json }
import storage
import ../rules/game { Game }
import ../rules/hallway { Upbringing }
import ../rules/looks { Look }

const storage_key = "childhood"

data Saved { game: Game = Game(), name: Text = "", look: Look = :mop }
Saved is Json

pub helper old_save(on.outside_change) {
  live slot = storage.slot(storage_key, Saved {}, on.outside_change: on.outside_change())

  // This is a new childhood if there's no old save.
  pub live upbringing = Upbringing {
    name: @slot.value.name,
    look: @slot.value.look,
    game: @slot.value.game,
  }

  // It was damaged before this tab had read it.
  pub live is_lost = @slot.is_unreadable and @slot.found is none

  // A slot sets a damaged text aside as it saves. This one never saves, so that's done here.
  pub fn catch_up() {
    @slot.read_again()
    if @slot.is_unreadable {
      _ = Storage.set(:local, "{storage_key}.unread", Storage.get(:local, storage_key))
    }
  }
}

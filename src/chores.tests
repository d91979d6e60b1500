// Helpers for what people may do in show b, once `leave_half_switched` has left it.
import file_details
import io
import server/scenarios { main_host }
import ./shop

// None of these unlinks two of show b's names, or brings it another file.
pub type Chore = rename(Place) | link(Place) | remove(Place) | clear_out(Place) | keeper_saves

pub type Place = p | q | r

pub fn do_chores(chores: [Chore?]) {
  for at, drawn in chores {
    if drawn is some(chore) { main_host().run_function(() => do_chore(chore, "b/new{at}")) }
  }
}

fn do_chore(chore: Chore, new_name: Str) {
  root = shop.root()
  {
    match chore {
      :rename(place) => root.rename("b/{place.name}/x", new_name)
      :link(place) => file_details.make_hard_link_in(root, "b/{place.name}/x", new_name)
      :remove(place) => root.remove("b/{place.name}/x")
      :clear_out(place) => {
        root.rename("b/{place.name}/x", new_name)
        root.remove_tree("b/{place.name}")
      }
      :keeper_saves => root.save("a/x", "silk")
    }
  } catch io.Error { reason: :missing, .. } {}  // An earlier chore took that name away.
}

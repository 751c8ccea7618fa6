// The tulip that the player has picked out. Choosing one isn't a move, and isn't saved.
import ./rules/garden { Tulip }
import ./saving

pub var id: Int? = none

pub live tulip: Tulip? = if @id is some(id) { saving.current.garden.tulips.get(id) } else { none }

// Whether the next bulb that's pressed will change places with the chosen one.
pub var is_swapping = false

pub fn choose(chosen: Int) { (@id, @is_swapping) = (chosen, false) }

pub fn clear() { (@id, @is_swapping) = (none, false) }

pub fn toggle_swapping() { @is_swapping = not @is_swapping }

// Two bulbs on the shelf have no places to change.
pub fn can_swap_with(other: Int) -> Bool {
  chosen = @tulip else return false
  @is_swapping and saving.current.garden.tulips.get(other)?.plot != chosen.plot
}

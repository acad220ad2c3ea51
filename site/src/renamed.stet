// Goes after a name that a set has kept, and gives today's if that's different.
pub view Renamed(kept: Str, today: Str) {
  if today != kept { <small class="renamed">"now {today}"</small> }
}

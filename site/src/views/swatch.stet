// Each source has a color, which is the same in every table and drawing.
import ../state

const tones = 12

// The number in one of style.css's `tone-` classes.
pub fn tone_of(id: Int) -> Int {
  (state.budget.sources.find_where(source => source.id == id) else 0) % tones
}

pub view Swatch(id: Int) {
  <span class="swatch tone-{tone_of(id)}"></span>
}

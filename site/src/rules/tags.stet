// Stems are known by tags such as "5B": the second shoot of the fifth generation in the clump where
// it sprouted. A tag never changes, even if its stem is moved.
import ./family { Family }

pub data Tag { generation: Int, order: Int }

pub fn Tag.letter(self) -> Text { "{Char(u8(65 + @order % 26))}" }

pub fn Tag.text(self) -> Text { "{@generation}{@letter()}" }

// Each stem's tag, by its id.
pub fn of(family: Family) -> List<Tag> {
  var tags = List<Tag>(), counts = Map<(Int, Int), Int>()
  for stem in family.stems {
    if stem.parent is some(parent) {
      generation = tags[parent].generation + 1
      edit count = counts.get_or_insert((family.stems[parent].clump, generation), 0)
      tags.push(Tag { generation, order: count })
      count += 1
    } else {
      tags.push(Tag { generation: 1, order: 0 })
    }
  }

  tags
}

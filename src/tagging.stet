// One folder's tags, as a plain value.
import ./legend { Legend, Tag, empty_legend }
import ./marks { Marks }

pub data Tagging {
  legend: Legend = empty_legend,
  messages: Map<Text, Marks> = Map(),  // by message id
}

// Returns a message's tags, or none if there's no such message.
pub fn Tagging.tags_of(self, id: Str) -> List<Tag>? {
  @messages.get(id).map(marks => marks.tags(@legend))
}

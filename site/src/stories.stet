// What the screens ask of a post that the server has sent.
import ../../src/news { Story }

// Whether it's still waiting for its elders, so that the wider family can't see it.
pub fn is_held(story: Story) -> Bool { story.awaited > 0 }

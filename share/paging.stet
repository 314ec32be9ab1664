// No answer has the text of more replies than this, however many a post has.
pub const replies_per_page = 50

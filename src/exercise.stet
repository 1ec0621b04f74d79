// One team's exercise.

pub type Title = Text where 1 <= it.char_count() <= 120

pub data Exercise { title: Title, trainer: Text }

// Reads the lists of scenes that are to be shot on one day.
import unicode
import ./measurer { Scene }

pub data SceneList { numbers: Set<Text> }

pub fn SceneList.has(self, scene: Scene) -> Bool { @numbers.has(scene.number) }

pub type BadList = malformed(Text) | not_on_board(Text)

pub fn BadList.message(self) -> Text {
  match self {
    :malformed(text) => "--together takes two or more different scene numbers with commas between "
      + "them, such as 3,12A, but found \"{text}\""
    :not_on_board(number) => "--together: the board has no scene numbered \"{number}\""
  }
}

pub fn parse_all(texts: [Text]) -> List<SceneList> { texts.map(text => parse(text)) }

pub fn parse(text: Str) -> SceneList {
  var numbers = Set<Text>()
  for item in text.split(',') {
    number = unicode.trim(item)
    if number.is_empty() or numbers.has(number) { fail BadList.malformed(text) }
    numbers.add(number)
  }

  if numbers.size < 2 { fail BadList.malformed(text) }
  SceneList { numbers }
}

// Fails with the first number that none of these scenes has.
pub fn check_numbers(lists: [SceneList], scenes: [Scene]) {
  claim succeeds == every list in lists {
    every number in list.numbers { scenes.any(scene => scene.number == number) }
  }

  on_board = Set.of(scenes.map(scene => scene.number))
  for list in lists {
    for number in list.numbers {
      if not on_board.has(number) { fail BadList.not_on_board(number) }
    }
  }
}

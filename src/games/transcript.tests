// Helps tests play a whole game with seed 7, and compare all that it prints.
import ../desk
import ../hotel { Hotel }

// A typed line follows "> ".
pub fn check_game(transcript: Str) {
  var hotel = Hotel.new(7), played = List<Text>()
  for line in transcript.lines() {
    typed = line.strip_prefix("> ") else continue
    played.push(line)
    played.append(desk.answer(edit hotel, typed).lines)
  }

  expect played.join("\n") == "{transcript}\n"
}

// What a saved application has to be, whether it's in the browser's storage or in a file.
import json
import ./application { Application }
import ./port

// Reads a saved application. It's none if the text is damaged, as it may be after editing by hand.
// Reading tests the claims on Application.
pub fn read(text: Str) -> Application? {
  claim if result is some(form) {
    every exception in form.exceptions {
      any day in port.season { day.date == exception.date }
    }
  }

  form = try json.try_decode<Application>(text)
  if form.exceptions.all(exception => port.day_on(exception.date) is not none) {
    form
  } else {
    none
  }
}

// Reading the diary back from the browser, where it may have been damaged.
import json
import ./diary { Diary }

pub fn read_diary(text: Str) -> Diary? { json.try_decode<Diary>(text) }

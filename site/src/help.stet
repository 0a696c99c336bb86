// How to play.
import ./marks { Mark }
import ./modal { Modal }
import ./picker { Chip }
import ./word { Word }

pub view Help(on.close) {
  <Modal title="How to play" on.close={on.close()}>
    <p>"Cover the dancer’s steps with words from the list, one syllable to a step."</p>
    <ol>
      <li>
        <strong>"Match every stress. "</strong>
        "A stressed syllable takes a heavy step "
        <Mark stress={:heavy}/>
        " and becomes a heel strike. Any other takes a light step "
        <Mark stress={:light}/>
        " and becomes a toe tap. A step that’s held is still one step, and a word may cross a bar line."
        <Examples words="BUT-ter-fly ba-NAN-a KAN-ga-ROO"/>
      </li>
      <li>
        <strong>"Link the words. "</strong>
        "Each starts with the last letter of the one before."
        <Examples words="FID-dle EL-e-phant TEA-pot"/>
      </li>
      <li>
        <strong>"Say it either way. "</strong>
        "A word with two pronunciations is listed twice, and you may use whichever fits."
        <Examples words="REC-ord re-CORD"/>
      </li>
      <li>
        <strong>"Teach your own. "</strong>
        "If a word isn’t listed, type it and press Teach it. Press between its letters to divide it, "
        "and press each stressed syllable. It can have up to six syllables of ten letters, and two "
        "pronunciations with different beats. My words lists yours, and teaches more, up to 500. "
        "They’re marked “mine”, and travel in your links. If a built-in way of saying a word fits too, "
        "type the syllables to choose yours."
      </li>
      <li>
        <strong>"Change your mind. "</strong>
        "Press Remove beside a word in My words, and that pronunciation is no longer listed. A dance "
        "that has it then stops before it, and keeps its best medal. The rest of its words wait, and "
        "come back as soon as you teach it again. Laying another word, taking one back or starting over "
        "gives them up, though Undo after Start over brings them back too."
      </li>
    </ol>
    <p>
      "The fiddler joins in for each bar that you complete, and you’re warned as soon as no words can "
      "finish the dance. For gold, use no more words than par, none of them twice, and no hints. Two "
      "of those three win silver. A dance that has a taught word in it wins silver at most."
    </p>
    <p>
      "A double click or tap counts as one press, except on Take back or a beat in Make your own."
    </p>
  </Modal>
}

view Examples(words: Str) {
  <span class="examples">
    for marked in words.words().list() {
      if Word.read(marked) is some(word) { <Chip word={word}/> }
    }
  </span>
}

// What every plate has in common, such as its frame and its key.

pub view Plate(number: Str, title: Str, children: view(), ...section) {
  <section class="plate" aria-label={title} ...>
    <h2><span class="capitals">"{number}. "</span>{title}</h2>
    children()
  </section>
}

// One entry in a plate's key. Its children draw the sample, in a space of 30 by 12.
pub view KeyEntry(label: Str, children: view()) {
  <li><svg width="30" height="12" aria-hidden="true">children()</svg>{label}</li>
}

pub view Key(children: view()) {
  <ul class="key" aria-label="Key">children()</ul>
}

// A plate leaves these to the browser, where Alt with the left arrow means Back.
pub fn is_shortcut(key: KeyEvent) -> Bool { key.alt or key.ctrl or key.meta }

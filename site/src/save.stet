// The save that all the tabs share, as one of them found it.
import json
import ./tree { Tree }

pub type Save {
  pub readonly text: Text?,
  // Whether there's text that can't be read.
  pub readonly is_damaged: Bool,
  // The tree that a reload would find. That's an earlier release's if the text has none.
  pub readonly tree: Tree?,
}
  claim if tree_in(@text) is some(found) { @tree == found and not @is_damaged }

pub fn tree_in(text: Text?) -> Tree? { json.try_decode<Tree>(try text) }

pub fn Save.new(text: Text?, earlier: Tree? = none) -> Save {
  found = tree_in(text)
  Save {
    text,
    is_damaged: text is not none and found is none,
    tree: if found is none { earlier } else { found },
  }
}

// The save once `tree` has been written as `text`.
pub fn Save.written(tree: Tree, text: Str) -> Save {
  proved require json.spells(text, tree)

  Save { text, is_damaged: false, tree }
}

// Whether there's nothing new in these. That's much quicker to tell than reading them.
pub fn Save.is_up_to_date(self, text: Text?, earlier: Tree?) -> Bool {
  text == @text and (text is not none or earlier == @tree)
}

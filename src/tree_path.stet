// Identifies a file or a folder by where it is in the tree that a card is built from.
import ./spelling

// `text` starts from the top of the tree, and has no slash at its end. The entry needn't exist.
pub data TreePath { text: Text, is_folder: Bool }

pub fn TreePath.own_name(self) -> Str {
  claim not result.has('/') and @text.ends_with(result)
  claim result.size == @text.size or @text[@text.size - result.size - 1] == '/'

  @text.cut_last('/').1 else @text
}

pub fn TreePath.spelled(self) -> Text { spelling.of_path(@text, @is_folder) }

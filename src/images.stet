// What the survey can find a page image to be.
import ./verdicts { Condition }

pub type Several = Size where it >= 2

// What a file is by itself, whatever an index says of it.
pub type Image =
  | sound                   // whole, and of one page
  | several_pages(Several)  // whole
  | uncountable
  | unchecked_pages  // It can't be checked, and may have several.
  | unchecked
  | empty
  | not_an_image
  | cut_short

// The condition of its pages, if it's the right file for them.
pub table Image.condition(self) -> Condition {
  :sound or :several_pages(_)    => :sound
  :uncountable                   => :uncountable
  :unchecked_pages or :unchecked => :unchecked
  :empty                         => :empty
  :not_an_image                  => :not_an_image
  :cut_short                     => :cut_short
}

pub fn with_pages(count: Size) -> Image {
  if count == 0 { :uncountable } else if count == 1 { :sound } else { :several_pages(count) }
}

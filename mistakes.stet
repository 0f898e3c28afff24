// The mistakes that can be planted, and how each one moves the tokens around it.
//
// A position is the gap before the token with that index, so an input's size is its last position.

pub type Kind = delete | insert | swap | truncate

// Each position is one in the original input.
pub type Mistake<Token: Owned> =
  | delete(Size)
  | insert(Size, Token)
  | swap(Size)      // Swaps this token with the next.
  | truncate(Size)  // Drops this token and all that follow.

pub fn Mistake.kind(self) -> Kind {
  match self {
    :delete(_) => :delete
    :insert(_, _) => :insert
    :swap(_) => :swap
    :truncate(_) => :truncate
  }
}

pub fn Mistake.at(self) -> Size {
  match self {
    :delete(at) | :insert(at, _) | :swap(at) | :truncate(at) => at
  }
}

// Whether an input of this size has the tokens that the mistake needs.
pub fn Mistake.fits(self, input_size: Size) -> Bool {
  match self {
    :delete(at) | :truncate(at) => at < input_size
    :insert(at, _) => at <= input_size
    :swap(at) => at + 1 < input_size
  }
}

// Returns the tokens with this mistake in them.
pub fn Mistake.apply<Token: Owned + Copy>(self, take tokens: List<Token>) -> List<Token> {
  require @fits(tokens.size)

  spec before = old tokens

  claim match self {
    :delete(at) => identical(result, before[..at] + before[at + 1..])
    :insert(at, token) => identical(result, before[..at] + [token] + before[at..])
    :swap(at) => identical(result, before[..at] + [before[at + 1], before[at]] + before[at + 2..])
    :truncate(at) => identical(result, before[..at])
  }

  match self {
    :delete(at) => _ = tokens.remove(at)
    :insert(at, token) => tokens.insert(at, token)
    :swap(at) => tokens.swap(at, at + 1)
    :truncate(at) => tokens.truncate(at)
  }

  tokens
}

// Returns the tokens with all these mistakes in them, which are in order of position and don't
// overlap. The last goes in first, so that it doesn't move the others.
pub fn apply_all<Token: Owned + Copy>(
  mistakes: [Mistake<Token>],
  take tokens: List<Token>,
) -> List<Token> {
  spec before = old tokens

  claim if mistakes.size == 1 { identical(result, mistakes[0].apply(before)) }
  claim if mistakes.size == 2 {
    identical(result, mistakes[0].apply(mistakes[1].apply(before)))
  }

  for at, mistake in reverse mistakes {
    invariant if at == mistakes.size { identical(tokens, before) }
    invariant if at == mistakes.size - 1 { identical(tokens, mistakes[at].apply(before)) }

    tokens = mistake.apply(tokens)
  }

  tokens
}

// Where a mistake is. The original's tokens from start up to end were replaced by `added` others.
pub data Site { start: Size, end: Size, added: Size } where start <= end

pub fn site_of<Token: Owned>(mistake: Mistake<Token>, input_size: Size) -> Site {
  require mistake.fits(input_size)

  match mistake {
    :delete(at) => Site { start: at, end: at + 1, added: 0 }
    :insert(at, _) => Site { start: at, end: at, added: 1 }
    :swap(at) => Site { start: at, end: at + 2, added: 2 }
    :truncate(at) => Site { start: at, end: input_size, added: 0 }
  }
}

// Maps a position in the broken input back to the original. Where tokens were removed, the position
// stays with the token after it.
pub fn Site.original_position(self, at: Int) -> Int {
  if at < @start + @added { at } else { at - (@start + @added) + @end }
}

// The same for the end of a span, which stays with the token before it.
pub fn Site.original_end(self, end: Int) -> Int {
  if end <= @start { end } else { @original_position(end) }
}

// Counts the tokens between the site and a position in the original.
pub fn Site.distance_to(self, at: Int) -> Int {
  claim result == max(0, max(@start - at, at - @end))

  if at < @start { @start - at } else if at > @end { at - @end } else { 0 }
}

// Whether a span of the original lost or moved a token, or had one put inside it. An empty span has
// only its neighbors to go by, so it overlaps a site that it touches.
pub fn Site.overlaps(self, start: Int, end: Int) -> Bool {
  if start == end { @start <= start <= @end } else { start < @end and @start < end }
}

// Why a request was rejected. The client gets "ERR", the code and then the detail.

pub type Code =
  | unknown   // There's no such command.
  | bad       // An argument or a text is malformed.
  | denied    // The client hasn't signed in, or its token is wrong.
  | missing   // There's no such release, item, audience or page.
  | exists    // The writer already has a release of that name.
  | blocked   // The release has a problem, which the detail names.
  | outdated  // What the request was based on has changed since.
  | full      // A quota has been reached.
  | down      // The change couldn't be confirmed, and may or may not have been saved.

pub data Rejection { code: Code, detail: Text }

pub fn Rejection.new(code: Code, detail: Str) -> Rejection { Rejection { code, detail } }

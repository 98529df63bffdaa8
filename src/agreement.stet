// Works out from the opening handshake which unit the two sides count columns in.
import ./columns { Encoding }

// What the stream holds of the `initialize` request and its answer.
pub data Handshake { offered: List<Text>? = none, answer: Answer = :missing }

pub type Answer = missing | no_choice | chose(Text)

pub data Agreement { editor: Encoding, helper: Encoding, basis: Basis }

pub table Basis | is_conflict: Bool | explanation: Str {
  agreed        | false             | "as the two sides agreed"
  no_choice     | false             | "the default, since the helper chose nothing else"
  no_answer     | false             | "assumed, since the helper's answer to initialize is missing"
  forced        | false             | "as --encoding says"
  not_offered   | true              | "since the editor didn't offer the helper's choice"
  unknown       | true              | "assumed, since the helper chose an unknown encoding"
}

// Every editor has to support UTF-16, whether or not it says so. If the request is missing from the
// stream, the helper is believed.
fn Handshake.allows(self, label: Str) -> Bool {
  label == "utf-16" or (@offered?.any(offer => offer == label) else true)
}

pub fn Handshake.agreement(self) -> Agreement {
  // What the helper chose from the editor's offer is used for both sides. UTF-16 is the default.
  claim every encoding: Encoding {
    is_offered = @offered is not some(offered) or offered.any(offer => offer == encoding.label)
    if @answer is :chose(label) and label == encoding.label and (is_offered or encoding == :utf16) {
      result == Agreement { editor: encoding, helper: encoding, basis: :agreed }
    }
  }

  claim if @answer is not :chose(_) { result.editor == :utf16 and result.helper == :utf16 }

  // Edits are never counted in a unit that the editor didn't offer, and a mismatch is never hidden.
  claim if @offered is some(offered) {
    result.editor == :utf16 or offered.any(offer => offer == result.editor.label)
  }

  claim if @answer is :chose(label) and label != result.editor.label { result.basis.is_conflict }

  // Warnings are counted in the unit that the helper chose, even if it wasn't offered.
  claim if @answer is :chose(label) {
    result.helper.label == label
      or (result.helper == :utf16 and every encoding: Encoding { encoding.label != label })
  }

  claim if result.editor != result.helper { result.editor == :utf16 }

  label = match @answer {
    :missing => return by_default(:no_answer)
    :no_choice => return by_default(:no_choice)
    :chose(label) => label
  }

  chosen = Encoding.from_label(label) else return by_default(:unknown)
  if not @allows(label) {
    return Agreement { editor: :utf16, helper: chosen, basis: :not_offered }
  }

  Agreement { editor: chosen, helper: chosen, basis: :agreed }
}

fn by_default(basis: Basis) -> Agreement { Agreement { editor: :utf16, helper: :utf16, basis } }

pub Agreement is Shown {
  fn text(self) -> Text {
    units = if @editor == @helper {
      @editor.units
    } else {
      "{@editor.units} in edits but {@helper.units} in warnings"
    }

    "columns count {units}, {@basis.explanation}"
  }
}

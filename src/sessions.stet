// One run of the helper. A stream has several if the helper was restarted.
import ./agreement { Agreement, Handshake }
import ./columns { Encoding }
import ./documents { Document }
import ./messages { Handle }
import ./reports { Report }

pub data Session {
  first_message: Size,
  handshake: Handshake = Handshake {},
  forced: Encoding? = none,  // the user's choice, which overrides the handshake
  documents: Map<Text, Document> = Map(),
  reports: List<Report> = [],
  requests: Map<Handle, WarningRequest> = Map(),
}

// The editor's request for a document's warnings.
pub data WarningRequest { message: Size, uri: Text }

pub fn Session.agreement(self) -> Agreement {
  claim match @forced {
    some(unit) => result.editor == unit and result.helper == unit
    none => result == @handshake.agreement()
  }

  encoding = @forced else return @handshake.agreement()
  Agreement { editor: encoding, helper: encoding, basis: :forced }
}

pub fn Session.heading(self) -> Text { "session from message {@first_message}: {@agreement()}" }

// The one way out for packed data. For claims, it remembers all that has gone through it.
import io

// Some packed data on its way out. Only `send` can make one, so no bytes can go around it.
pub type Parcel { pub readonly bytes: [u8] }

pub type Outlet { pub readonly sent: ProofOnly<List<u8>> }

pub fn Outlet.new() -> Outlet {
  claim result.sent.is_empty()

  Outlet { sent: proof_only([]) }
}

pub fn Outlet.send(edit self, bytes: [u8], add: fn(Parcel) fails io.Error) {
  claim if succeeds { @sent == old @sent + bytes }

  add(Parcel { bytes })
  @sent = proof_only(@sent + bytes)
}

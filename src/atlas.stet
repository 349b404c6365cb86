// The lodges and roads that some days use, loaded together so that the days can be shown.
import json { Json }
import server/db { Tx }
import ./itinerary { Day, LodgeId }
import ./lodges { Lodge }
import ./roads
import ./route { Roads }

pub type Atlas { lodges: Map<LodgeId, Lodge>, pub readonly roads: Roads }

pub fn load(edit tx: Tx, days: [Day]) -> Atlas {
  Atlas {
    lodges: lodges.with_ids(edit tx, days.map(day => day.lodge_id)),
    roads: roads.among(edit tx, days),
  }
}

pub fn Atlas.lodge(self, id: LodgeId) -> Lodge {
  @lodges.get(id) else panic("an atlas has the lodges of the days that it was loaded for")
}

pub data TransferView is Json { from: Lodge, to: Lodge, km: Int, minutes: Int }

pub fn Atlas.transfer_on(self, days: [Day], at: Size) -> TransferView? {
  transfer = try route.transfer_on(days, at, @roads)
  TransferView {
    from: @lodge(transfer.from),
    to: @lodge(transfer.to),
    km: transfer.drive.km,
    minutes: transfer.drive.minutes,
  }
}

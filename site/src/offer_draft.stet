// An offer that an operator has begun. It's kept on their device, until a sign-out at the latest.
import json { Json }
import ../../share/status { Offer }

pub data OfferDraft { hours: List<Int>, days: Int = 7, message: Text = "" }

pub OfferDraft is Json { is_saved = true }

pub fn key_for(request_id: Str) -> Text { "offer/{request_id}" }

pub fn forget(request_id: Str) { _ = Storage.set(:local, key_for(request_id), none) }

// The page that sent an offer may have closed before it heard that the offer was made.
pub fn forget_if_sent(request_id: Str, offer: Offer, message: Str) {
  stored = Storage.get(:local, key_for(request_id)) else return
  draft = json.try_decode<OfferDraft>(stored) else return
  if draft.hours == offer.hours and draft.message == message { forget(request_id) }
}

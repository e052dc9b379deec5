// Why planning only the unloaded pieces would load none. Every plan has to be clean, and the kept
// trailers may rule that out.
import ./clean { has_no_faults }
import ./faults { Fault, is_fault }
import ./fleet { could_be_carried }
import ./job { Job }
import ./kept { Stays }
import ./unloading

// `no_bay` has the kept trailers that take every bay when a piece is due.
pub type Obstacle =
  | all_loaded
  | none_can_be_carried
  | fault(Fault)
  | buried(piece: Size, trailer: Int)
  | no_bay(piece: Size, trailers: List<Int>)

// If there's none, a clean plan exists, since each unloaded piece could have a trailer to itself.
pub fn find(job: Job) -> Obstacle? {
  spec has_work = any piece in job.pieces { piece.place is none and could_be_carried(piece, job) }
  claim (result is some(:all_loaded)) == job.pieces.all(piece => piece.place is not none)
  claim (result is some(:all_loaded | :none_can_be_carried)) == not has_work
  claim if result is some(:fault(fault)) { is_fault(fault, job) }
  claim if result is none { has_no_faults(job) }

  if job.pieces.all(piece => piece.place is not none) { return :all_loaded }
  if not job.pieces.any(piece => piece.place is none and fleet.has_trailer_for(job, piece)) {
    return :none_can_be_carried
  }

  if faults.find_all(job).first() is some(fault) { return :fault(fault) }
  for step in unloading.play(job) {
    if step is :find_buried(index) and job.pieces[index].place is some(place) {
      return :buried(index, place.trailer)
    }
  }

  stays = Stays(job)
  for index, piece in job.pieces {
    others = stays.at(index).filter(number => not piece.is_on(number))
    if others.size >= job.site.bays and fleet.has_trailer_for(job, piece) {
      return :no_bay(index, others)
    }
  }

  none
}

// What clients are sent. These types are apart from the stored ones, so that either can change.
import json { Json }
import ./nuclides { Nuclide }
import ./state { Upload }

pub data Summary is Json { id: Text, uploaded_by: Text, uploaded_at: Moment, file: FileView }
pub data FileView { name: Text, bytes: Int, sha256: Text }

pub data Page { uploads: List<Summary>, next: Text? }
pub Page is Json { writes_null = true }

pub fn summary(id: Str, upload: Upload) -> Summary {
  Summary {
    id,
    uploaded_by: upload.uploaded_by,
    uploaded_at: upload.uploaded_at,
    file: FileView {
      name: upload.file_name,
      bytes: upload.file.blob.size,
      sha256: upload.file.sha256,
    },
  }
}

pub data Nuclides is Json { nuclides: List<Nuclide> }

pub fn known_nuclides() -> Nuclides { Nuclides { nuclides: nuclides.all } }

// Names for villages, of up to eight letters. The dial tells villages apart by their initials.
import random { Rng }

const by_initial: List<Text> = [
  "Acre Aldwick Ambry Appleby Arden Arkle Ashby Aspen Aston Attle Audley Avon Axford Aynho Ayle Asgarth Anstey Alport Angelus Abney",
  "Barrow Belfry Bewley Birch Blythe Bodkin Bourne Bracken Briar Buckle Burdock Bellow Bisley Bolt Bampton Beacon Bothy Brindle Bunting Bede",
  "Calder Carol Chalk Cherry Chime Cinder Clapper Cobble Combe Copse Corfe Cowslip Croft Crowle Culver Compline Catkin Cairn Cley Chantry",
  "Daisy Damson Darley Dell Denby Dewpond Dial Dingle Dipper Dovecote Downe Draycot Drift Drove Dunlin Durley Dyke Dallow Deepdene Dray",
  "Easby Eastling Ebb Echo Eddy Eden Edge Egret Elder Ember Emley Enstone Epney Ermine Esk Etal Ewden Exton Eyot Eyam",
  "Fallow Farthing Fell Fennel Fern Ferry Filbert Finch Firle Flax Flint Fold Ford Forge Foxley Frith Frome Furlong Furze Fable",
  "Gable Garth Gawsby Ghyll Gilling Glebe Glen Gnomon Goldney Gorse Gosling Grange Grebe Grist Grove Guilden Gully Gannet Goring Greave",
]

pub fn pick(edit rng: Rng, index: Int) -> Text {
  rng.choice(by_initial[index].words().list()) else panic("no names")
}

expect every i, names in by_initial {
  names.words().all(it => it[0] == "ABCDEFG"[i] and it.size <= 8)
}

// The words that the residents' book is made from. No word begins another, so typing a whole word
// finds just that word. There are few first names and trades, so that several people share each.
import ./resident { Sex }

pub const women: List<Text> = words(
  "Amal Dina Farida Hala Hoda Laila Magda Mariam Mona Nadia Nevine Nour Rania Salwa Samia Sara "
    + "Soheir Yasmin"
)

pub const men: List<Text> = words(
  "Adel Amir Ashraf Emad Fouad Hany Karim Magdy Medhat Nabil Ramy Raouf Sameh Samir Sherif Tarek "
    + "Wael Youssef"
)

pub const families: List<Text> = words(
  "Awad Badr Bahgat Fahmy Farag Ghali Habib Hafez Helmy Kamel Khalil Labib Lotfy Mansour Mourad "
    + "Naguib Nassif Radwan Ramzy Riad Rizk Rushdy Sabry Sedky Selim Shaker Shawky Shukry Soliman "
    + "Tawfik Wahba Yassin Zaki"
)

pub const trades: List<Text> = words(
  "accountant actor architect baker banker butcher carpenter cook dentist engineer florist grocer "
    + "jeweler journalist judge lawyer mechanic nurse optician painter pharmacist pilot plumber "
    + "professor singer surgeon tailor teacher translator vet"
)

pub fn first_names(sex: Sex) -> [Text] {
  match sex {
    :woman => women
    :man => men
  }
}

fn words(text: Str) -> List<Text> { text.words().map(word => "{word}") }

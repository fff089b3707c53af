First name,Last name,Household,Meal,Keep apart
Maya,Okafor,The couple,Salmon,
Tom,Lindqvist,The couple,Beef,
Grace,Okafor,Okafor parents,Salmon,
Emeka,Okafor,Okafor parents,Beef,
Ingrid,Lindqvist,Ingrid and Paul,Risotto,Lars Lindqvist
Paul,Dumont,Ingrid and Paul,Beef,Lars Lindqvist
Lars,Lindqvist,,Beef,
Chidi,Okafor,Chidi's family,Beef,Victor Adeyemi
Ada,Okafor,Chidi's family,Risotto,
Zina,Okafor,Chidi's family,Child's plate,
Obi,Okafor,Chidi's family,Child's plate,
Victor,Adeyemi,Adeyemi,Salmon,
Funke,Adeyemi,Adeyemi,Salmon,
Renée,de Vries,de Vries,Risotto,
Joost,de Vries,de Vries,Beef,
Siobhán,O'Neil,,Salmon,
Hana,Sato,Sato,Risotto,
Ken,Sato,Sato,,

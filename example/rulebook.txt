Code des taxes de Bordurie

Chapitre Ier : Champ

Article 8
Les biens visés aux articles 12 à 15 sont taxés.

Article 8 bis
L'article 8 s'applique sans préjudice de l'article 12 du code civil.

Chapitre II : Biens

Article 12
Les chapeaux.

Article 13
Les parapluies, sauf dans le cas de l'article 14.

Article 14
Les jours de pluie.

Article 15
Les cannes, comme les biens de l'article 13.

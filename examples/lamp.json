{
  "name": "Old lamp",
  "parts": [
    {"id": "base", "name": "Base", "materials": ["metal"],
     "questions": [
       {"id": "oil", "text": "Is the base oily?", "choices": [
         {"id": "yes", "text": "Yes", "contaminants": ["oil"]},
         {"id": "no", "text": "No"}]}]},
    {"id": "shade", "name": "Shade", "attached_to": "base",
     "removal": {"how": "Lift the shade off."},
     "questions": [
       {"id": "material", "text": "What is the shade made of?", "choices": [
         {"id": "glass", "text": "Glass", "materials": ["glass"]},
         {"id": "plastic", "text": "Plastic", "materials": ["plastic"]}]}]},
    {"id": "cable", "name": "Cable", "materials": ["cable"], "attached_to": "base",
     "removal": {"how": "Cut the cable where it leaves the base.", "tools": ["cutters"]}},
    {"id": "battery", "name": "Battery", "materials": ["battery"], "attached_to": "base",
     "removal": {"how": "Unscrew the plate underneath.", "tools": ["screwdriver"]},
     "questions": [
       {"id": "present", "text": "Does it have a battery?", "choices": [
         {"id": "yes", "text": "Yes"},
         {"id": "no", "text": "No", "is_missing": true}]}]}
  ]
}

{
  "name": "Plastic toy",
  "parts": [
    {"id": "body", "name": "Body", "materials": ["plastic"]},
    {"id": "battery", "name": "Battery", "materials": ["battery"], "attached_to": "body",
     "removal": {"how": "Unscrew the flap.", "tools": ["screwdriver"]},
     "questions": [
       {"id": "present", "text": "Is there a battery in it?", "choices": [
         {"id": "yes", "text": "Yes"},
         {"id": "no", "text": "No", "is_missing": true}]}]}
  ]
}
